// The measures of the text on a floor plan. seating.stet leaves room by them, and drawing.stet
// prints by them. Each is in centimeters, for a dot of that size.
import ./sheet { Sheet }

// The size of a name's letters. The server can't measure the reader's font, so it reckons that all
// text has these proportions.
const half_dots_high = 5
const half_dots_wide = 3

pub fn letter_height(dot: Int) -> Int { half_dots_high * dot / 2 }

pub fn name_width(letters: Int, dot: Int) -> Int { (half_dots_wide * dot * letters).ceil_div(2) }

// The height of the largest letters in which the text fits that width.
pub fn height_to_fit(text: Str, width: Int) -> Int {
  width * half_dots_high / (half_dots_wide * text.char_count())
}

// From a seat's or a panel's center to the near end of its name.
pub fn name_gap(dot: Int) -> Int { 2 * dot }

// How much higher a seat's name goes when it's raised by a line.
pub fn name_lift(dot: Int) -> Int { 4 * dot }

pub table Side | sign: Int | anchor: Str {
  right        | 1         | "start"
  left         | -1        | "end"
}

// A name goes to the right of x, or to the left if it might run off the sheet. Here a letter is
// reckoned as wide as it's high, as a W can be. Nothing else keeps a panel's name on the sheet, and
// unlike shrinking a name or leaving it out, changing sides too soon does no harm.
pub fn usual_side(x: Int, letters: Int, sheet: Sheet) -> Side {
  widest = name_gap(sheet.dot) + letters * letter_height(sheet.dot)
  if sheet.edges.right - x < min(widest, sheet.edges.width() / 2) { :left } else { :right }
}

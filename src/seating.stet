// Decides how large each seat is on a floor plan, and where its name goes.
//
// Sizes are in dots. A seat's mark reaches just under 2 dots from its center. Its name begins
// there, in letters 2.5 dots high, and each is reckoned as 1.5 dots wide.
import ./brief { Seat }
import ./geometry { Point }
import ./sheet { Area, Sheet }

fn smallest_dot(sheet: Sheet) -> Int { min(sheet.dot / 2, 4) }

pub table Side | sign: Int | anchor: Str {
  right        | 1         | "start"
  left         | -1        | "end"
}

pub fn letter_height(dot: Int) -> Int { 5 * dot / 2 }

// A name goes to the right of x, or to the left if it might run off the sheet.
pub fn usual_side(x: Int, letters: Int, sheet: Sheet) -> Side {
  wanted = min(2 * sheet.dot + letters * letter_height(sheet.dot), sheet.edges.width() / 2)
  if sheet.edges.right - x < wanted { :left } else { :right }
}

// A name that's raised is 4 dots higher than usual.
pub data Place { side: Side, is_raised: Bool = false }

// How one seat is drawn. It has no `place` if its name is left out.
pub data Spot { at: Point, letters: Int, dot: Int, place: Place? = none }

// The room for the mark, the name and a dot's gap after it. It holds the area for any smaller dot.
fn Spot.area(self, dot: Int) -> Area {
  Point { x, y } = @at
  var area = Area { left: x - 2 * dot, top: y - 2 * dot, right: x + 2 * dot, bottom: y + 2 * dot }
  place = @place else return area
  length = (3 * dot * @letters).ceil_div(2) + dot
  if place.side is :left { area.left -= length } else { area.right += length }
  if place.is_raised { area.top -= 4 * dot }
  area
}

// Returns a spot for each seat. The one at `focus` is named even if there's no room.
pub fn arrange(seats: [Seat], sheet: Sheet, focus: Size?) -> List<Spot> {
  var spots =
    seats.map(it => Spot { at: it.at, letters: it.name.char_count(), dot: smallest_dot(sheet) })
  if focus is some(i) {
    side = usual_side(spots[i].at.x, spots[i].letters, sheet)
    spots[i].place = place_for(spots, i, sheet) else Place { side, is_raised: true }
  }

  for i in 0..spots.size {
    if focus != i { spots[i].place = place_for(spots, i, sheet) }
  }

  for i in 0..spots.size { spots[i].dot = largest_dot(spots, i, sheet) }
  spots
}

// A name stays on its usual side if it fits there at full size. Otherwise it takes a side where it
// would fit at the smallest, and tries the right first, so that a block of seats reads one way.
fn place_for(spots: [Spot], index: Size, sheet: Sheet) -> Place? {
  spot = spots[index]
  for (side, dot) in [
    (usual_side(spot.at.x, spot.letters, sheet), sheet.dot),
    (Side.right, smallest_dot(sheet)),
    (Side.left, smallest_dot(sheet)),
  ] {
    named = Spot { ..spot, place: Place { side } }
    if fits(named, dot, spots, index, sheet) { return named.place }
  }

  none
}

// Of any two seats, the larger leaves room for the other to be as large, so they can't overlap.
fn largest_dot(spots: [Spot], index: Size, sheet: Sheet) -> Int {
  var dot = sheet.dot
  while dot > smallest_dot(sheet) and not fits(spots[index], dot, spots, index, sheet) { dot -= 1 }
  dot
}

// Whether this spot, in place of the one at `index`, would have room if all were drawn at this
// size.
fn fits(spot: Spot, dot: Int, spots: [Spot], index: Size, sheet: Sheet) -> Bool {
  area = spot.area(dot)
  sheet.edges.left <= area.left
    and area.right <= sheet.edges.right
    and every i, other in spots { i == index or not area.overlaps(other.area(dot)) }
}

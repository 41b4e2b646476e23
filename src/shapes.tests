// Reads back where the words and seats of a floor plan are, and how the seats look.
import ./brief { Seat }

// The rectangle around some text, or around the mark of the seat with that name, in millimeters.
pub data Shape { text: Text, left: Int, top: Int, right: Int, bottom: Int }

fn Shape.overlaps(self, other: Shape) -> Bool {
  max(@left, other.left) < min(@right, other.right)
    and max(@top, other.top) < min(@bottom, other.bottom)
}

// What follows each opening of that element.
fn elements(svg: Str, name: Str) -> List<Str> { copy svg.split_text("<{name} ").list()[1..] }

fn attribute(element: Str, name: Str) -> Text? {
  tag = " {element.cut('>').0}"
  (try tag.cut_text(" {name}=\"").1).cut('"').0
}

fn millimeters(centimeters: Text?) -> Int {
  10 * (centimeters?.to_int() else panic("it's a whole number"))
}

fn content(element: Str) -> Str { (element.cut('>').1 else panic("the tag ends")).cut('<').0 }

fn hover_text(element: Str) -> Str {
  content(element.cut_text("<title").1 else panic("it has a title"))
}

// Each character is reckoned as 0.6 of the font size wide, and the font size high.
pub fn texts_in(svg: Str) -> List<Shape> {
  usual_size = attribute(svg, "font-size")
  elements(svg, "text").map(it => {
    (x, y) = (millimeters(attribute(it, "x")), millimeters(attribute(it, "y")))
    size = millimeters(attribute(it, "font-size") else usual_size)
    width = content(it).char_count() * size * 6 / 10
    left = match attribute(it, "text-anchor") else "start" {
      "end" => x - width
      "middle" => x - width / 2
      else => x
    }

    Shape { text: content(it), left, top: y - size, right: left + width, bottom: y }
  })
}

pub fn text_in(svg: Str, text: Str) -> Shape {
  texts_in(svg).first_where(it => it.text == text) else panic("it isn't printed")
}

pub fn seat_names_in(svg: Str, seats: [Seat]) -> List<Shape> {
  texts_in(svg).filter(it => seats.any(seat => seat.name == it.text))
}

// A mark includes its ring, and is known by the name that shows on hovering.
pub fn seat_marks_in(svg: Str) -> List<Shape> {
  elements(svg, "circle").filter_map(it => {
    ring = try attribute(it, "stroke-width")
    radius = millimeters(attribute(it, "r")) + millimeters(ring) / 2
    (x, y) = (millimeters(attribute(it, "cx")), millimeters(attribute(it, "cy")))
    text = hover_text(it).cut(':').0
    Shape { text, left: x - radius, top: y - radius, right: x + radius, bottom: y + radius }
  })
}

pub data SeatLook { fill: Text, ring: Text, hover: Text }

// In the order of the brief's seats.
pub fn seat_looks_in(svg: Str) -> List<SeatLook> {
  elements(svg, "circle").filter_map(it => {
    ring = try attribute(it, "stroke")
    SeatLook { fill: try attribute(it, "fill"), ring, hover: hover_text(it) }
  })
}

// Each entry of the legend is a square, followed by its label.
pub fn legend_color(svg: Str, label: Str) -> Text? {
  attribute(try elements(svg, "rect").last_where(it => it.contains(">{label}</text>")), "fill")
}

// The first two different seats whose shapes overlap.
pub fn first_overlap(shapes: [Shape], others: [Shape]) -> (Text, Text)? {
  for one in shapes {
    other = others.first_where(it => one.overlaps(it) and it.text != one.text) else continue
    return (one.text, other.text)
  }

  none
}

pub fn Shape.is_on_page(self, svg: Str) -> Bool {
  [x, y, width, height] = (attribute(svg, "viewBox") else "").words().map(it => millimeters(it))
    else panic("a page has four numbers")
  x <= @left and @right <= x + width and y <= @top and @bottom <= y + height
}

pub fn prints(svg: Str, text: Str) -> Bool {
  texts_in(svg).any(it => it.text == text and it.top < it.bottom and it.is_on_page(svg))
}

// Decides how large each seat is on a floor plan, and where its name goes.
import ./brief { Seat }
import ./geometry { Point }
import ./lettering { Side, name_gap, name_lift, name_width, usual_side }
import ./sheet { Area, Sheet }

fn smallest_dot(sheet: Sheet) -> Int { min(sheet.dot / 2, 4) }

// Where a seat's name is printed.
pub data Label { side: Side, is_raised: Bool = false }

// It has no `label` if its name is left out.
pub data DrawnSeat { at: Point, letters: Int, dot: Int, label: Label? = none }

// The room for the mark, which is within the name's gap, and for the name and a dot's space after
// it. It holds the area for any smaller dot.
fn DrawnSeat.area(self, dot: Int) -> Area {
  (Point { x, y }, gap) = (@at, name_gap(dot))
  var area = Area { left: x - gap, top: y - gap, right: x + gap, bottom: y + gap }
  label = @label else return area
  length = name_width(@letters, dot) + dot
  if label.side is :left { area.left -= length } else { area.right += length }
  if label.is_raised { area.top -= name_lift(dot) }
  area
}

// Returns how to draw each seat. The one at `focus` is named even if there's no room.
pub fn arrange(hall_seats: [Seat], sheet: Sheet, focus: Size?) -> List<DrawnSeat> {
  var seats = hall_seats.map(it => DrawnSeat {
    at: it.at,
    letters: it.name.char_count(),
    dot: smallest_dot(sheet),
  })

  if focus is some(i) {
    side = usual_side(seats[i].at.x, seats[i].letters, sheet)
    seats[i].label = label_for(seats, i, sheet) else Label { side, is_raised: true }
  }

  for i in 0..seats.size {
    if focus != i { seats[i].label = label_for(seats, i, sheet) }
  }

  for i in 0..seats.size { seats[i].dot = largest_dot(seats, i, sheet) }
  seats
}

// A name stays on its usual side if it fits there at full size. Otherwise it takes a side where it
// would fit at the smallest, and tries the right first, so that a block of seats reads one way.
fn label_for(seats: [DrawnSeat], index: Size, sheet: Sheet) -> Label? {
  seat = seats[index]
  for (side, dot) in [
    (usual_side(seat.at.x, seat.letters, sheet), sheet.dot),
    (Side.right, smallest_dot(sheet)),
    (Side.left, smallest_dot(sheet)),
  ] {
    named = DrawnSeat { ..seat, label: Label { side } }
    if fits(named, dot, seats, index, sheet) { return named.label }
  }

  none
}

// Of any two seats, the larger leaves room for the other to be as large, so they can't overlap.
fn largest_dot(seats: [DrawnSeat], index: Size, sheet: Sheet) -> Int {
  var dot = sheet.dot
  while dot > smallest_dot(sheet) and not fits(seats[index], dot, seats, index, sheet) { dot -= 1 }
  dot
}

// Whether this seat, in place of the one at `index`, would have room if all were drawn at this
// size.
fn fits(seat: DrawnSeat, dot: Int, seats: [DrawnSeat], index: Size, sheet: Sheet) -> Bool {
  area = seat.area(dot)
  sheet.edges.left <= area.left
    and area.right <= sheet.edges.right
    and every i, other in seats { i == index or not area.overlaps(other.area(dot)) }
}

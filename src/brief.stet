// What a mentor sets: the room, the week's performers, and the limits that every player works to.
import json { Json }
import ./geometry { Point, Segment }

pub const nights_in_week = 7

pub type Name = Text where is_label(it, 40), "must be 1 to 40 printable characters"
pub type Title = Text where is_label(it, 120), "must be 1 to 120 printable characters"

fn is_label(text: Str, longest: Int) -> Bool {
  not text.is_blank()
    and text.char_count() <= longest
    and not text.chars.any(char => char.is_unsafe_to_print())
}

pub type Percent = Int where 0 <= it <= 100
pub type Money = Int where 0 <= it <= 1_000_000_000
pub type Decibels = Decimal(1)
pub type Milliseconds = Decimal(1)
pub type Level = Decibels where 0 <= it <= 140
pub type Delay = Milliseconds where 0 <= it <= 1_000
pub type MoveCount = Int where 1 <= it <= 24
pub type RehearsalCount = Int where 0 <= it <= 10

// `reflects_percent` is the share of the sound's energy that comes back off the wall.
pub data Wall { name: Name, from: Point, to: Point, reflects_percent: Percent = 80 }

pub fn Wall.segment(self) -> Segment { Segment { from: @from, to: @to } }

pub data Seat { name: Name, at: Point }

// `level_db` is how loud the performer is from one meter away.
pub data Performer { name: Name, at: Point, level_db: Level = 90 }

pub type Performers = List<Performer> where 1 <= it.size <= 4, "must have 1 to 4 performers"
pub data Evening { performers: Performers }

// What each started meter of a panel costs.
pub data Prices { reflector: Money, absorber: Money }

// Early sound under `weak_below_db` is weak. A reflection is an echo if it comes more than
// `echo_after_ms` after the first sound, and is stronger than `echo_above_db`.
pub data Limits { weak_below_db: Level, echo_after_ms: Delay, echo_above_db: Level }

pub type Walls = List<Wall> where it.size <= 64, "must have at most 64 walls"
pub type Seats = List<Seat> where 1 <= it.size <= 300, "must have 1 to 300 seats"
pub type Program = List<Evening> where it.size == nights_in_week, "must have 7 evenings"

pub data Brief is Json {
  title: Title,
  walls: Walls,
  seats: Seats,
  program: Program,
  budget: Money,
  price_per_meter: Prices,
  moves_per_day: MoveCount = 3,
  rehearsals_per_day: RehearsalCount = 0,
  limits: Limits,
}

// Why a brief can't be played. `field` is the path of the part that's at fault.
pub data Flaw { field: Text, reason: Literal }

pub fn Brief.flaw(self) -> Flaw? {
  for i in 0..@walls.size {
    if @wall_flaw(i) is some(reason) { return Flaw { field: "walls[{i}]", reason } }
  }

  for i in 0..@seats.size {
    if @seat_flaw(i) is some(reason) { return Flaw { field: "seats[{i}]", reason } }
  }

  for night, evening in @program {
    for i in 0..evening.performers.size {
      if @performer_flaw(evening, i) is some(reason) {
        return Flaw { field: "program[{night}].performers[{i}]", reason }
      }
    }
  }

  none
}

fn Brief.wall_flaw(self, index: Size) -> Literal? {
  (wall, earlier) = (@walls[index], @walls[..index])
  if wall.from == wall.to { return "has no length" }
  if earlier.any(other => other.name == wall.name) { return "has another wall's name" }

  // Each would block the other's reflections.
  if earlier.any(other => other.segment().overlaps(wall.segment())) { return "overlaps a wall" }
  none
}

fn Brief.seat_flaw(self, index: Size) -> Literal? {
  seat = @seats[index]
  if @seats[..index].any(other => other.name == seat.name) { return "has another seat's name" }
  if @is_by_a_wall(seat.at) { return "is within 50 cm of a wall" }
  none
}

fn Brief.performer_flaw(self, evening: Evening, index: Size) -> Literal? {
  (performer, earlier) = (evening.performers[index], evening.performers[..index])
  if earlier.any(other => other.name == performer.name) { return "has another performer's name" }
  if @is_by_a_wall(performer.at) { return "is within 50 cm of a wall" }
  if @seats.any(seat => seat.at.crowds(performer.at)) { return "is within 50 cm of a seat" }
  none
}

fn Brief.is_by_a_wall(self, point: Point) -> Bool {
  @walls.any(wall => wall.segment().crowds(point))
}

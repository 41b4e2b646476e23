// Points and lines on the floor plan, in whole centimeters.
import json { Json }

// A hall is at most 100 m across.
pub type Coordinate = Int where 0 <= it <= 10_000

pub data Point is Json { x: Coordinate, y: Coordinate }

pub data Segment { from: Point, to: Point }

// How far a seat or a performer has to be from anything solid, and from each other.
pub const clearance = 50

pub fn Point.squared_distance_to(self, other: Point) -> Int {
  (@x - other.x) * (@x - other.x) + (@y - other.y) * (@y - other.y)
}

pub fn Point.crowds(self, other: Point) -> Bool {
  @squared_distance_to(other) < clearance * clearance
}

pub fn Segment.squared_length(self) -> Int { @from.squared_distance_to(@to) }

// The length in meters, rounded up.
pub fn Segment.started_meters(self) -> Int {
  claim 0 <= result <= 142
  claim @squared_length() <= (100 * result) * (100 * result)
  claim result == 0 or (100 * (result - 1)) * (100 * (result - 1)) < @squared_length()

  if @squared_length() == 0 { 0 } else { (@squared_length() - 1).isqrt() / 100 + 1 }
}

// How far the point is to one side of the segment's line, times the segment's length. It's zero on
// the line, and has opposite signs on its two sides.
pub fn Segment.across(self, point: Point) -> Int {
  (@to.x - @from.x) * (point.y - @from.y) - (@to.y - @from.y) * (point.x - @from.x)
}

// How far the point is along the segment from its start, times the segment's length.
pub fn Segment.along(self, point: Point) -> Int {
  (@to.x - @from.x) * (point.x - @from.x) + (@to.y - @from.y) * (point.y - @from.y)
}

pub fn Segment.crowds(self, point: Point) -> Bool {
  if @along(point) <= 0 { return @from.crowds(point) }
  if @along(point) >= @squared_length() { return @to.crowds(point) }
  @across(point) * @across(point) < clearance * clearance * @squared_length()
}

// Whether both have an end at the joint, and run on from it in opposite directions.
pub fn Segment.continues(self, other: Segment, joint: Point) -> Bool {
  away = Segment { from: joint, to: @other_end(joint) else return false }
  beyond = other.other_end(joint) else return false
  away.across(beyond) == 0 and away.along(beyond) < 0
}

pub fn Segment.other_end(self, end: Point) -> Point? {
  if end == @from { @to } else if end == @to { @from } else { none }
}

// Whether the two run along each other for more than a point.
pub fn Segment.overlaps(self, other: Segment) -> Bool {
  if @across(other.from) != 0 or @across(other.to) != 0 { return false }
  (start, end) = (@along(other.from), @along(other.to))
  max(min(start, end), 0) < min(max(start, end), @squared_length())
}

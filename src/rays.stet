// Exact geometry for sound rays. A bounce seldom falls on a whole centimeter, so it's kept as a
// fraction. Nothing is rounded, so no ray slips through a corner or bounces just past a panel's
// end.
//
// The ranges below follow from a hall's being at most 10,000 cm across. The largest product, in
// `Leg.side_of`, is under 10^37, which fits in an i128.
must only panic explicitly

part rays_finding, rays_joints, rays_meaning, rays_meeting

import ./geometry { Point, Segment }

const e12: i128 = 1_000_000_000_000
const e24 = e12 * e12

// A point as it's seen in a mirror, at (x / scale, y / scale).
type ImageCoordinate = Int where -6 * e12 <= it <= 6 * e12
type ImageScale = Int where 0 <= it <= 200_000_000
pub type Image { x: ImageCoordinate, y: ImageCoordinate, scale: ImageScale }

pub fn unmirrored(point: Point) -> Image { Image { x: point.x, y: point.y, scale: 1 } }

pub fn mirrored(point: Point, mirror: Segment) -> Image {
  (dx, dy) = (mirror.to.x - mirror.from.x, mirror.to.y - mirror.from.y)
  (scale, across) = (mirror.squared_length(), mirror.across(point))
  Image { x: point.x * scale + 2 * across * dy, y: point.y * scale - 2 * across * dx, scale }
}

// A point on a ray, at (x / scale, y / scale).
type SpotCoordinate = i128 where 0 <= it <= 5_000_000 * e24
type SpotScale = i128 where 1 <= it <= 250 * e24

pub type Spot {
  pub readonly x: SpotCoordinate,
  pub readonly y: SpotCoordinate,
  pub readonly scale: SpotScale,
}

pub fn spot_at(point: Point) -> Spot { Spot { x: point.x, y: point.y, scale: 1 } }

pub fn Spot.in_centimeters(self) -> (F64, F64) { (F64(@x) / F64(@scale), F64(@y) / F64(@scale)) }

// Returns the end of the segment that the spot is at, if it's at one.
pub fn Spot.end_of(self, segment: Segment) -> Point? {
  if @is_at(segment.from) { segment.from } else if @is_at(segment.to) { segment.to } else { none }
}

fn Spot.is_at(self, point: Point) -> Bool { @x == @scale * point.x and @y == @scale * point.y }

// Like `Segment.across`, but times the spot's scale as well.
pub fn Spot.across(self, segment: Segment) -> i128 {
  Segment { from, to } = segment
  i128(to.x - from.x) * (@y - @scale * from.y) - i128(to.y - from.y) * (@x - @scale * from.x)
}

// The line through two images, which is where a * x + b * y + c is zero.
type BeamSlope = i128 where -2_400_000_000 * e12 <= it <= 2_400_000_000 * e12
type BeamOffset = i128 where -72 * e24 <= it <= 72 * e24
pub type Beam { a: BeamSlope, b: BeamSlope, c: BeamOffset }

pub fn beam_between(from: Image, to: Image) -> Beam {
  claim result.line().has(from.place()) and result.line().has(to.place())

  Beam {
    a: i128(from.y) * to.scale - i128(to.y) * from.scale,
    b: i128(to.x) * from.scale - i128(from.x) * to.scale,
    c: i128(from.x) * to.y - i128(to.x) * from.y,
  }
}

// Returns where the beam crosses the segment, even at an end. Running along it doesn't count.
pub fn Beam.strikes(self, segment: Segment) -> Spot? {
  claim if result is some(spot) { is_on(spot.place(), segment) and @line().has(spot.place()) }
  claim if result is not none { @line().has_direction() }

  Segment { from, to } = segment
  (from_side, to_side) = (@a * from.x + @b * from.y + @c, @a * to.x + @b * to.y + @c)
  if from_side == to_side { return none }
  if from_side >= 0 and to_side <= 0 { return spot_between(segment, -to_side, from_side) }
  if from_side <= 0 and to_side >= 0 { return spot_between(segment, to_side, -from_side) }
  none
}

type Weight = i128 where 0 <= it <= 120 * e24

// The weighted average of the segment's ends.
fn spot_between(segment: Segment, from_weight: Weight, to_weight: Weight) -> Spot {
  proved require from_weight + to_weight > 0
  claim is_on(result.place(), segment) by {
    prove result.place() == along(segment, Weights { first: from_weight, second: to_weight })
  }

  Spot {
    x: from_weight * segment.from.x + to_weight * segment.to.x,
    y: from_weight * segment.from.y + to_weight * segment.to.y,
    scale: from_weight + to_weight,
  }
}

// A straight part of a path, on the line where a * x + b * y + c is zero. It keeps that line, since
// working it out again from two spots would overflow.
type LegSlope = i128 where -10_000_000 * e24 <= it <= 10_000_000 * e24
type LegOffset = i128 where -e12 * e24 <= it <= e12 * e24

pub type Leg {
  pub readonly from: Spot,
  pub readonly to: Spot,
  a: LegSlope,
  b: LegSlope,
  c: LegOffset,
}
  claim Line { a: @a, b: @b, c: @c }.has(@from.place())
    and Line { a: @a, b: @b, c: @c }.has(@to.place())
  claim @a != 0 or @b != 0 or are_one_point(@from.place(), @to.place())

pub fn leg_from(point: Point, to: Spot) -> Leg {
  claim result.from == spot_at(point) and result.to == to

  Leg {
    from: spot_at(point),
    to,
    a: to.scale * point.y - to.y,
    b: to.x - to.scale * point.x,
    c: to.y * point.x - to.x * point.y,
  }
}

// Returns the leg from where the beam strikes one segment to where it strikes the other.
pub fn Beam.leg_across(self, first: Segment, second: Segment) -> Leg? {
  claim if result is some(leg) {
    is_on(leg.from.place(), first) and is_on(leg.to.place(), second)
  }

  claim if result is some(leg) {
    @line().has_direction() and @line().has(leg.from.place()) and @line().has(leg.to.place())
  }

  Leg { from: try @strikes(first), to: try @strikes(second), a: @a, b: @b, c: @c }
}

pub fn are_on_one_side(first: i128, second: i128) -> Bool {
  (first > 0 and second > 0) or (first < 0 and second < 0)
}

// Whether the two have any point in common, even an end.
pub fn Leg.touches(self, segment: Segment) -> Bool {
  claim if not result { misses(@from.place(), @to.place(), segment) } by {
    apart_if_separated(self, segment)
  }

  claim if result { not misses(@from.place(), @to.place(), segment) } by {
    meet_unless_separated(self, segment)
  }

  if are_on_one_side(@side_of(segment.from), @side_of(segment.to)) { return false }
  if are_on_one_side(@from.across(segment), @to.across(segment)) { return false }

  // What's left are those that meet, and those that lie along one line.
  not @is_beyond(segment)
}

fn Leg.side_of(self, point: Point) -> i128 { @a * point.x + @b * point.y + @c }

// Whether the whole leg is to the left of the segment, to its right, above it or below it.
fn Leg.is_beyond(self, segment: Segment) -> Bool {
  (left, right) = (min(segment.from.x, segment.to.x), max(segment.from.x, segment.to.x))
  (low, high) = (min(segment.from.y, segment.to.y), max(segment.from.y, segment.to.y))
  (@from.x < @from.scale * left and @to.x < @to.scale * left)
    or (@from.x > @from.scale * right and @to.x > @to.scale * right)
    or (@from.y < @from.scale * low and @to.y < @to.scale * low)
    or (@from.y > @from.scale * high and @to.y > @to.scale * high)
}

pub fn segments_touch(first: Segment, second: Segment) -> Bool {
  claim result != misses(place_of(first.from), place_of(first.to), second)

  leg_from(first.from, spot_at(first.to)).touches(second)
}

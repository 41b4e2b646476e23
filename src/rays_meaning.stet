// What "strikes", "reflects" and "misses" mean, and why the tests in rays.stet decide them. These
// numbers have no limit, so the claims are about every point with rational coordinates.
part of rays

// The point (x / scale, y / scale).
pub spec data Place { x: Int, y: Int, scale: Int }

pub spec fn Spot.place(self) -> Place { Place { x: @x, y: @y, scale: @scale } }

pub spec fn Image.place(self) -> Place { Place { x: @x, y: @y, scale: @scale } }

pub spec fn place_of(point: Point) -> Place { Place { x: point.x, y: point.y, scale: 1 } }

pub spec data Weights { first: Int, second: Int }

// With weights that aren't negative, this is a point from one place to the other.
pub spec fn mix(from: Place, to: Place, weights: Weights) -> Place {
  Place {
    x: weights.first * from.x + weights.second * to.x,
    y: weights.first * from.y + weights.second * to.y,
    scale: weights.first * from.scale + weights.second * to.scale,
  }
}

pub spec fn along(segment: Segment, weights: Weights) -> Place {
  mix(place_of(segment.from), place_of(segment.to), weights)
}

// Whether the place is on the segment, ends included.
pub spec fn is_on(place: Place, segment: Segment) -> Bool {
  any weights: Weights { weights.are_shares() and place == along(segment, weights) }
}

spec fn Weights.are_shares(self) -> Bool { min(@first, @second) >= 0 and @first + @second > 0 }

// Whether the place is on the segment, and isn't one of its ends.
pub spec fn is_inside(place: Place, segment: Segment) -> Bool {
  any weights: Weights {
    weights.first > 0 and weights.second > 0 and place == along(segment, weights)
  }
}

// Whether the place is an end of both segments, and lies straight between their other ends.
pub spec fn is_joint(place: Place, first: Segment, second: Segment) -> Bool {
  far_end(first, place) is some(from)
    and far_end(second, place) is some(to)
    and is_between(place, from, to)
}

spec fn is_between(place: Place, from: Point, to: Point) -> Bool {
  from != to and any weights: Weights {
    weights.first > 0
      and weights.second > 0
      and are_one_point(place, along(Segment { from, to }, weights))
  }
}

spec fn far_end(segment: Segment, place: Place) -> Point? {
  if are_one_point(place, place_of(segment.from)) { return segment.to }
  if are_one_point(place, place_of(segment.to)) { segment.from } else { none }
}

// Whether no point from one place to the other, ends included, is a point of the segment.
pub spec fn misses(from: Place, to: Place, segment: Segment) -> Bool {
  every leg: Weights, bar: Weights { not meet(from, to, leg, segment, bar) }
}

pub spec fn meet(from: Place, to: Place, leg: Weights, segment: Segment, bar: Weights) -> Bool {
  min(leg.first, leg.second) >= 0
    and min(bar.first, bar.second) >= 0
    and bar.first + bar.second > 0
    and mix(from, to, leg) == along(segment, bar)
}

// Whether a path that turns at a place stays on one side of the mirror, and leaves it at the
// angle at which it came.
pub spec fn reflects(from: Place, at: Place, to: Place, mirror: Segment) -> Bool {
  (back, on) = (step(at, from, mirror), step(at, to, mirror))
  ((back.off > 0 and on.off > 0) or (back.off < 0 and on.off < 0))
    and back.sideways * on.off == -on.sideways * back.off
}

// The direction from one place to another, measured along a mirror and away from it.
pub spec data Step { sideways: Int, off: Int }

pub spec fn step(from: Place, to: Place, mirror: Segment) -> Step {
  (x, y) = (to.x * from.scale - from.x * to.scale, to.y * from.scale - from.y * to.scale)
  (dx, dy) = (mirror.to.x - mirror.from.x, mirror.to.y - mirror.from.y)
  Step { sideways: dx * x + dy * y, off: dx * y - dy * x }
}

pub spec fn are_one_point(p: Place, q: Place) -> Bool {
  p.x * q.scale == q.x * p.scale and p.y * q.scale == q.y * p.scale
}

// The points where a * x + b * y + c is zero.
pub spec data Line { a: Int, b: Int, c: Int }

pub spec fn Beam.line(self) -> Line { Line { a: @a, b: @b, c: @c } }

// A point's height above this line is `segment.across(point)`.
pub spec fn line_of(segment: Segment) -> Line {
  Segment { from, to } = segment
  Line { a: from.y - to.y, b: to.x - from.x, c: from.x * to.y - to.x * from.y }
}

pub spec fn Line.height(self, place: Place) -> Int {
  @a * place.x + @b * place.y + @c * place.scale
}

pub spec fn Line.has(self, place: Place) -> Bool { @height(place) == 0 }

pub spec fn Line.has_direction(self) -> Bool { @a != 0 or @b != 0 }

pub spec fn have_one_sign(first: Int, second: Int) -> Bool {
  (first > 0 and second > 0) or (first < 0 and second < 0)
}

// Whether the places are below the line and the segment is above it. One of the two may touch it.
spec fn Line.separates(self, from: Place, to: Place, segment: Segment) -> Bool {
  highest = max(@height(from), @height(to))
  lowest = min(@height(place_of(segment.from)), @height(place_of(segment.to)))
  highest <= 0 <= lowest and highest < lowest
}

// A common point would have to be on both sides of the line.
proof fn no_meeting(
  line: Line,
  from: Place,
  to: Place,
  leg: Weights,
  segment: Segment,
  bar: Weights,
) {
  require line.separates(from, to, segment)
  claim not meet(from, to, leg, segment, bar)

  if meet(from, to, leg, segment, bar) {
    prove leg.first * line.height(from) + leg.second * line.height(to)
      == bar.first * line.height(place_of(segment.from))
        + bar.second * line.height(place_of(segment.to))
    prove leg.first > 0 or leg.second > 0
  }
}

proof fn try_line(line: Line, leg: Leg, segment: Segment) {
  claim if line.separates(leg.from.place(), leg.to.place(), segment) {
    misses(leg.from.place(), leg.to.place(), segment)
  }

  if line.separates(leg.from.place(), leg.to.place(), segment) {
    prove every on_leg: Weights, on_bar: Weights {
      not meet(leg.from.place(), leg.to.place(), on_leg, segment, on_bar)
    } by {
      no_meeting(line, leg.from.place(), leg.to.place(), on_leg, segment, on_bar)
    }
  }
}

// Each of the tests in `Leg.touches` finds a line that separates the two.
proof fn apart_if_separated(leg: Leg, segment: Segment) {
  claim if are_on_one_side(leg.side_of(segment.from), leg.side_of(segment.to)) {
    misses(leg.from.place(), leg.to.place(), segment)
  } by {
    try_line(Line { a: leg.a, b: leg.b, c: leg.c }, leg, segment)
    try_line(Line { a: -leg.a, b: -leg.b, c: -leg.c }, leg, segment)
  }

  claim if are_on_one_side(leg.from.across(segment), leg.to.across(segment)) {
    misses(leg.from.place(), leg.to.place(), segment)
  } by {
    spec a = segment.from.y - segment.to.y
    spec b = segment.to.x - segment.from.x
    spec c = segment.from.x * segment.to.y - segment.to.x * segment.from.y

    // `across` is a height above the segment's own line.
    prove leg.from.across(segment) == Line { a, b, c }.height(leg.from.place())
    prove leg.to.across(segment) == Line { a, b, c }.height(leg.to.place())
    try_line(Line { a, b, c }, leg, segment)
    try_line(Line { a: -a, b: -b, c: -c }, leg, segment)
  }

  claim if leg.is_beyond(segment) { misses(leg.from.place(), leg.to.place(), segment) } by {
    try_line(Line { a: 1, b: 0, c: -min(segment.from.x, segment.to.x) }, leg, segment)
    try_line(Line { a: -1, b: 0, c: max(segment.from.x, segment.to.x) }, leg, segment)
    try_line(Line { a: 0, b: 1, c: -min(segment.from.y, segment.to.y) }, leg, segment)
    try_line(Line { a: 0, b: -1, c: max(segment.from.y, segment.to.y) }, leg, segment)
  }
}

// The method of images: a ray that seems to come from a point's image is its reflection.
pub proof fn image_gives_reflection(point: Point, at: Spot, to: Spot, mirror: Segment, line: Line) {
  require line.has_direction() and line.has(mirrored(point, mirror).place())
  require line.has(at.place()) and line.has(to.place()) and is_on(at.place(), mirror)
  require are_on_one_side(spot_at(point).across(mirror), to.across(mirror))
  claim reflects(place_of(point), at.place(), to.place(), mirror)
    and reflects(to.place(), at.place(), place_of(point), mirror)

  is_on_line(at, mirror)
  are_in_a_row(line, mirrored(point, mirror).place(), at.place(), to.place())
  spec back = step(at.place(), place_of(point), mirror)
  spec on = step(at.place(), to.place(), mirror)
  prove back.off == at.scale * spot_at(point).across(mirror) - at.across(mirror)
  prove on.off == at.scale * to.across(mirror) - to.scale * at.across(mirror)
  prove back.sideways * on.off + on.sideways * back.off
    == -at.scale * area(mirrored(point, mirror).place(), at.place(), to.place())
      - 2 * on.sideways * at.across(mirror)
}

proof fn is_on_line(spot: Spot, segment: Segment) {
  require is_on(spot.place(), segment)
  claim spot.across(segment) == 0
}

// A multiple of the triangle's area.
spec fn area(p: Place, q: Place, r: Place) -> Int {
  p.x * (q.y * r.scale - r.y * q.scale)
    - p.y * (q.x * r.scale - r.x * q.scale)
    + p.scale * (q.x * r.y - r.x * q.y)
}

proof fn are_in_a_row(line: Line, p: Place, q: Place, r: Place) {
  require line.has_direction() and line.has(p) and line.has(q) and line.has(r)
  claim area(p, q, r) == 0

  (on_p, on_q, on_r) = (line.height(p), line.height(q), line.height(r))
  prove line.a * area(p, q, r)
    == area(Place { ..p, x: on_p }, Place { ..q, x: on_q }, Place { ..r, x: on_r })

  // One of a and b isn't zero, so the area is.
  prove line.b * area(p, q, r)
    == area(Place { ..p, y: on_p }, Place { ..q, y: on_q }, Place { ..r, y: on_r })
}

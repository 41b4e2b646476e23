// What "on a panel" and "not blocked" mean, and why the tests in rays.stet decide them. These
// numbers have no limit, so the claims are about every point with rational coordinates.
part of rays

// The point (x / scale, y / scale).
pub spec data Place { x: Int, y: Int, scale: Int }

pub spec fn Spot.place(self) -> Place { Place { x: @x, y: @y, scale: @scale } }

pub spec fn place_of(point: Point) -> Place { Place { x: point.x, y: point.y, scale: 1 } }

pub spec data Weights { first: Int, second: Int }

// With weights that aren't negative, this is a point from one place to the other.
pub spec fn mix(from: Place, to: Place, weights: Weights) -> Place {
  Place {
    x: weights.first * from.x + weights.second * to.x,
    y: weights.first * from.y + weights.second * to.y,
    scale: weights.first * from.scale + weights.second * to.scale,
  }
}

pub spec fn along(segment: Segment, weights: Weights) -> Place {
  mix(place_of(segment.from), place_of(segment.to), weights)
}

// Whether the spot is on the segment, and isn't one of its ends.
pub spec fn is_inside(spot: Spot, segment: Segment) -> Bool {
  any weights: Weights {
    weights.first > 0 and weights.second > 0 and spot.place() == along(segment, weights)
  }
}

// Whether no point from one spot to the other, ends included, is a point of the segment.
pub spec fn misses(from: Spot, to: Spot, segment: Segment) -> Bool {
  every leg: Weights, bar: Weights { not meet(from, to, leg, segment, bar) }
}

pub spec fn meet(from: Spot, to: Spot, leg: Weights, segment: Segment, bar: Weights) -> Bool {
  min(leg.first, leg.second) >= 0
    and min(bar.first, bar.second) >= 0
    and bar.first + bar.second > 0
    and mix(from.place(), to.place(), leg) == along(segment, bar)
}

// The points where a * x + b * y + c is zero.
pub spec data Line { a: Int, b: Int, c: Int }

pub spec fn Beam.line(self) -> Line { Line { a: @a, b: @b, c: @c } }

pub spec fn Line.height(self, place: Place) -> Int {
  @a * place.x + @b * place.y + @c * place.scale
}

pub spec fn Line.has(self, place: Place) -> Bool { @height(place) == 0 }

// Whether the spots are below the line and the segment is above it. One of the two may touch it.
spec fn Line.separates(self, from: Spot, to: Spot, segment: Segment) -> Bool {
  highest = max(@height(from.place()), @height(to.place()))
  lowest = min(@height(place_of(segment.from)), @height(place_of(segment.to)))
  highest <= 0 <= lowest and highest < lowest
}

// A common point would have to be on both sides of the line.
proof fn no_meeting(
  line: Line,
  from: Spot,
  to: Spot,
  leg: Weights,
  segment: Segment,
  bar: Weights,
) {
  require line.separates(from, to, segment)
  claim not meet(from, to, leg, segment, bar)

  if meet(from, to, leg, segment, bar) {
    prove leg.first * line.height(from.place()) + leg.second * line.height(to.place())
      == bar.first * line.height(place_of(segment.from))
        + bar.second * line.height(place_of(segment.to))
    prove leg.first > 0 or leg.second > 0
  }
}

proof fn try_line(line: Line, leg: Leg, segment: Segment) {
  claim if line.separates(leg.from, leg.to, segment) { misses(leg.from, leg.to, segment) }

  if line.separates(leg.from, leg.to, segment) {
    prove every on_leg: Weights, on_bar: Weights {
      not meet(leg.from, leg.to, on_leg, segment, on_bar)
    } by {
      no_meeting(line, leg.from, leg.to, on_leg, segment, on_bar)
    }
  }
}

// Each of the tests in `Leg.touches` finds a line that separates the two.
proof fn apart_if_separated(leg: Leg, segment: Segment) {
  claim if are_on_one_side(leg.side_of(segment.from), leg.side_of(segment.to)) {
    misses(leg.from, leg.to, segment)
  } by {
    try_line(Line { a: leg.a, b: leg.b, c: leg.c }, leg, segment)
    try_line(Line { a: -leg.a, b: -leg.b, c: -leg.c }, leg, segment)
  }

  claim if are_on_one_side(leg.from.across(segment), leg.to.across(segment)) {
    misses(leg.from, leg.to, segment)
  } by {
    spec a = segment.from.y - segment.to.y
    spec b = segment.to.x - segment.from.x
    spec c = segment.from.x * segment.to.y - segment.to.x * segment.from.y
    prove leg.from.across(segment) == Line { a, b, c }.height(leg.from.place())
    prove leg.to.across(segment) == Line { a, b, c }.height(leg.to.place())
    try_line(Line { a, b, c }, leg, segment)
    try_line(Line { a: -a, b: -b, c: -c }, leg, segment)
  }

  claim if leg.is_beyond(segment) { misses(leg.from, leg.to, segment) } by {
    try_line(Line { a: 1, b: 0, c: -min(segment.from.x, segment.to.x) }, leg, segment)
    try_line(Line { a: -1, b: 0, c: max(segment.from.x, segment.to.x) }, leg, segment)
    try_line(Line { a: 0, b: 1, c: -min(segment.from.y, segment.to.y) }, leg, segment)
    try_line(Line { a: 0, b: -1, c: max(segment.from.y, segment.to.y) }, leg, segment)
  }
}

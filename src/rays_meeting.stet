// Why a leg that `Leg.touches` can't separate from a segment really has a point in common with it.
// Each case works out that point.
part of rays

proof fn meet_unless_separated(leg: Leg, segment: Segment) {
  claim are_on_one_side(leg.side_of(segment.from), leg.side_of(segment.to))
    or are_on_one_side(leg.from.across(segment), leg.to.across(segment))
    or leg.is_beyond(segment)
    or not misses(leg.from.place(), leg.to.place(), segment)

  (from, to, line) = (leg.from.place(), leg.to.place(), Line { a: leg.a, b: leg.b, c: leg.c })
  (start, end, bar) = (place_of(segment.from), place_of(segment.to), line_of(segment))
  if have_one_sign(line.height(start), line.height(end)) { return }
  if have_one_sign(bar.height(from), bar.height(to)) or leg.is_beyond(segment) { return }
  if not bar.has(from) or not bar.has(to) {
    if are_one_point(from, to) { same_side(bar, from, to) }
    cross(line, from, to, segment)
  } else if bar.has_direction() {
    overlap(bar, from, to, segment)
  } else if line.has_direction() {
    // The segment is a single point.
    overlap(line, from, to, segment)
  } else {
    // So is the leg.
    level = Line { a: 0, b: 1, c: -segment.from.y }
    overlap(level, from, to, segment)
  }
}

// Two ways to write one point are on the same side of any line.
pub proof fn same_side(line: Line, p: Place, q: Place) {
  require p.scale > 0 and q.scale > 0 and are_one_point(p, q)
  claim (line.height(p) > 0) == (line.height(q) > 0) and line.has(p) == line.has(q)

  prove line.height(p) * q.scale == line.height(q) * p.scale
}

// The two meet if each has an end on either side of the other's line, or on it.
proof fn cross(line: Line, from: Place, to: Place, segment: Segment) {
  require from.scale > 0 and to.scale > 0
  require line.has_direction() and line.has(from) and line.has(to)
  require not have_one_sign(line.height(place_of(segment.from)), line.height(place_of(segment.to)))
  require not have_one_sign(line_of(segment).height(from), line_of(segment).height(to))
  require not line_of(segment).has(from) or not line_of(segment).has(to)
  claim not misses(from, to, segment)

  (start, end, bar) = (place_of(segment.from), place_of(segment.to), line_of(segment))
  if line.has(start) and line.has(end) {
    are_in_a_row(line, start, end, from)
    are_in_a_row(line, start, end, to)
    return
  }

  on_leg = Weights { first: bar.height(to), second: -bar.height(from) }
  on_bar = Weights { first: -area(from, to, end), second: area(from, to, start) }

  // This is where the lines cross. The weights may only need their signs turned.
  prove mix(from, to, on_leg) == along(segment, on_bar)
  if bar.height(from) < bar.height(to) {
    meet_at(line, from, to, on_leg, segment, on_bar)
  } else {
    meet_at(line, from, to, on_leg.times(-1), segment, on_bar.times(-1))
  }
}

spec fn Weights.times(self, factor: Int) -> Weights {
  Weights { first: @first * factor, second: @second * factor }
}

// A point of the leg that's on the segment's line is between the segment's ends.
proof fn meet_at(line: Line, from: Place, to: Place, leg: Weights, segment: Segment, bar: Weights) {
  require from.scale > 0 and to.scale > 0 and line.has(from) and line.has(to)
  require not have_one_sign(line.height(place_of(segment.from)), line.height(place_of(segment.to)))
  require not line.has(place_of(segment.from)) or not line.has(place_of(segment.to))
  require min(leg.first, leg.second) >= 0 and leg.first + leg.second > 0
  require mix(from, to, leg) == along(segment, bar)
  claim not misses(from, to, segment)

  balanced(bar, line.height(place_of(segment.from)), line.height(place_of(segment.to)))
}

proof fn balanced(weights: Weights, first: Int, second: Int) {
  require not have_one_sign(first, second) and first != second
  require weights.first + weights.second > 0
    and weights.first * first + weights.second * second == 0
  claim min(weights.first, weights.second) >= 0
}

proof fn height_of_mix(line: Line, from: Place, to: Place, weights: Weights) {
  claim line.height(mix(from, to, weights))
    == weights.first * line.height(from) + weights.second * line.height(to)
}

// Along one line, the two meet if they do in x, or in y if the line is upright.
proof fn overlap(line: Line, from: Place, to: Place, segment: Segment) {
  require from.scale > 0 and to.scale > 0 and line.has_direction()
  require line.has(from) and line.has(to)
  require line.has(place_of(segment.from)) and line.has(place_of(segment.to))
  require reaches(from.x, from.scale, to.x, to.scale, segment.from.x, segment.to.x)
  require reaches(from.y, from.scale, to.y, to.scale, segment.from.y, segment.to.y)
  claim not misses(from, to, segment)

  (leg, bar) = if line.b != 0 {
    shared_number(from.x, from.scale, to.x, to.scale, segment.from.x, segment.to.x)
  } else {
    shared_number(from.y, from.scale, to.y, to.scale, segment.from.y, segment.to.y)
  }

  // Both mixes are on the line.
  height_of_mix(line, from, to, leg)
  height_of_mix(line, place_of(segment.from), place_of(segment.to), bar)
  fixed_by_one_coordinate(line, mix(from, to, leg), along(segment, bar))
}

proof fn fixed_by_one_coordinate(line: Line, p: Place, q: Place) {
  require line.has_direction() and line.has(p) and line.has(q) and p.scale == q.scale
  require if line.b != 0 { p.x == q.x } else { p.y == q.y }
  claim p == q
}

// Whether the numbers from p / p_scale to q / q_scale include one from `start` to `end`.
spec fn reaches(p: Int, p_scale: Int, q: Int, q_scale: Int, start: Int, end: Int) -> Bool {
  (p >= p_scale * min(start, end) or q >= q_scale * min(start, end))
    and (p <= p_scale * max(start, end) or q <= q_scale * max(start, end))
}

// That number, as a mix of p and q and as a mix of `start` and `end`. It's one of those four.
spec fn shared_number(
  p: Int,
  p_scale: Int,
  q: Int,
  q_scale: Int,
  start: Int,
  end: Int,
) -> (Weights, Weights) {
  require p_scale > 0 and q_scale > 0 and reaches(p, p_scale, q, q_scale, start, end)
  claim min(result.0.first, result.0.second) >= 0 and min(result.1.first, result.1.second) >= 0
  claim result.1.first + result.1.second > 0
  claim result.0.first * p + result.0.second * q == result.1.first * start + result.1.second * end
  claim result.0.first * p_scale + result.0.second * q_scale == result.1.first + result.1.second

  (p_start, p_end) = (p - p_scale * start, p - p_scale * end)
  (q_start, q_end) = (q - q_scale * start, q - q_scale * end)
  if p_start == 0 {
    (Weights { first: 1, second: 0 }, Weights { first: p_scale, second: 0 })
  } else if not have_one_sign(p_start, q_start) {
    leg = Weights { first: q_start.abs(), second: p_start.abs() }
    (leg, Weights { first: leg.first * p_scale + leg.second * q_scale, second: 0 })
  } else if not have_one_sign(p_start, p_end) {
    (
      Weights { first: (end - start).abs(), second: 0 },
      Weights { first: p_end.abs(), second: p_start.abs() },
    )
  } else {
    (
      Weights { first: 0, second: (end - start).abs() },
      Weights { first: q_end.abs(), second: q_start.abs() },
    )
  }
}

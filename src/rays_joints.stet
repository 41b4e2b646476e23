// Why `Spot.end_of` and `Segment.continues` tell a segment's inside, its joints and its free ends
// apart. `at` is the same point as the spot, however it's written.
part of rays

pub proof fn inside_unless_at_end(spot: Spot, at: Place, segment: Segment) {
  require is_on(at, segment) and segment.from != segment.to and are_one_point(spot.place(), at)
  claim is_inside(at, segment) == (spot.end_of(segment) is none)

  // The spot and `at` agree about both ends.
  same_point(spot, at, segment.from)
  same_point(spot, at, segment.to)
  prove every weights: Weights {
    if at == along(segment, weights) {
      are_one_point(at, place_of(segment.from)) == (weights.second == 0)
        and are_one_point(at, place_of(segment.to)) == (weights.first == 0)
    }
  } by {
    weights_at_ends(segment, weights)
  }
}

proof fn weights_at_ends(segment: Segment, weights: Weights) {
  require segment.from != segment.to
  claim are_one_point(along(segment, weights), place_of(segment.from)) == (weights.second == 0)
  claim are_one_point(along(segment, weights), place_of(segment.to)) == (weights.first == 0)
}

proof fn same_point(spot: Spot, at: Place, point: Point) {
  require at.scale > 0 and are_one_point(spot.place(), at)
  claim spot.is_at(point) == are_one_point(at, place_of(point))
}

pub proof fn joint_if_continued(spot: Spot, at: Place, first: Segment, second: Segment) {
  require at.scale > 0 and are_one_point(spot.place(), at)
  claim is_joint(at, first, second)
    == (spot.end_of(first) is some(end) and first.continues(second, end))

  // The code and the spec find the same ends, so what's left is whether those are in a row.
  same_point(spot, at, first.from)
  same_point(spot, at, first.to)
  if spot.end_of(first) is some(end) {
    far_end_is_other_end(at, end, first)
    far_end_is_other_end(at, end, second)
    if first.other_end(end) is some(from) and second.other_end(end) is some(to) {
      between_if_opposite(at, end, from, to)
    }
  }
}

proof fn far_end_is_other_end(at: Place, end: Point, segment: Segment) {
  require at.scale > 0 and are_one_point(at, place_of(end))
  claim far_end(segment, at) == segment.other_end(end)
}

proof fn between_if_opposite(at: Place, joint: Point, from: Point, to: Point) {
  require at.scale > 0 and are_one_point(at, place_of(joint))

  spec away = Segment { from: joint, to: from }
  claim is_between(at, from, to) == (away.across(to) == 0 and away.along(to) < 0)

  if away.across(to) == 0 and away.along(to) < 0 {
    weights = Weights { first: -away.along(to), second: away.squared_length() }
    place = along(Segment { from, to }, weights)
    prove place.x - place.scale * joint.x == -(from.y - joint.y) * away.across(to)
    prove place.y - place.scale * joint.y == (from.x - joint.x) * away.across(to)
    prove weights.second > 0 and are_one_point(at, place)
  }

  prove every weights: Weights {
    if from != to
        and weights.first > 0
        and weights.second > 0
        and are_one_point(at, along(Segment { from, to }, weights)) {
      away.across(to) == 0 and away.along(to) < 0
    }
  } by {
    opposite_if_balanced(
      weights,
      from.x - joint.x,
      from.y - joint.y,
      to.x - joint.x,
      to.y - joint.y,
    )
  }
}

proof fn opposite_if_balanced(weights: Weights, x: Int, y: Int, other_x: Int, other_y: Int) {
  require weights.first > 0 and weights.second > 0 and (x != other_x or y != other_y)
  require weights.first * x + weights.second * other_x == 0
  require weights.first * y + weights.second * other_y == 0
  claim x * other_y == y * other_x and x * other_x + y * other_y < 0
}

// A leg that ends at a joint touches the other segment.
pub proof fn joint_is_touched(from: Place, at: Place, first: Segment, second: Segment) {
  require at.scale > 0 and is_joint(at, first, second)
  claim not misses(from, at, second)

  leg = Weights { first: 0, second: 1 }
  prove meet(from, at, leg, second, Weights { first: at.scale, second: 0 })
    or meet(from, at, leg, second, Weights { first: 0, second: at.scale })
}

// And it touches any segment that it ends on.
pub proof fn end_is_touched(from: Place, to: Place, at: Place, segment: Segment) {
  require from.scale > 0 and to.scale > 0 and are_one_point(to, at) and is_on(at, segment)
  claim not misses(from, to, segment)

  prove every bar: Weights {
    if bar.are_shares() and at == along(segment, bar) { not misses(from, at, segment) }
  } by {
    prove meet(from, at, Weights { first: 0, second: 1 }, segment, bar)
  }

  same_misses(from, to, from, at, segment)
}

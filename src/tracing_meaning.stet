// What a real path is, and why the tracer finds each one.
part of tracing

// Like a Route, but it may turn at any rational place, however long its fraction.
pub spec type Path = direct | once(Turn) | twice(Turn, Turn)
pub spec data Turn { surface: Int, beside: Int?, at: Place }

spec fn Route.path(self) -> Path {
  match self {
    :direct => :direct
    :once(only) => :once(only.turn())
    :twice(first, second) => :twice(first.turn(), second.turn())
  }
}

spec fn Bounce.turn(self) -> Turn { Turn { surface: @surface, beside: @beside, at: @at.place() } }

// Whether each bounce is a true reflection, within its surface or at a joint, and no leg has a
// point in common with any surface but those that the bounces at its ends are on.
spec fn is_real(path: Path, surfaces: [Surface], source: Point, seat: Point) -> Bool {
  (start, end) = (place_of(source), place_of(seat))
  match path {
    :direct => every surface in surfaces { rays.misses(start, end, surface.segment) }
    :once(only) => turns_at(only, surfaces, start, end)
      and is_open(surfaces, start, only.at, only, only)
      and is_open(surfaces, end, only.at, only, only)
    :twice(first, second) => turns_at(first, surfaces, start, second.at)
      and turns_at(second, surfaces, first.at, end)
      and is_open(surfaces, start, first.at, first, first)
      and is_open(surfaces, first.at, second.at, first, second)
      and is_open(surfaces, end, second.at, second, second)
  }
}

spec fn turns_at(turn: Turn, surfaces: [Surface], from: Place, to: Place) -> Bool {
  surfaces.get(turn.surface) is some(surface)
    and surface.reflects_percent > 0
    and rays.is_on(turn.at, surface.segment)
    and rays.reflects(from, turn.at, to, surface.segment)
    and is_on_face(turn, surfaces)
}

// A turn is between its surface's ends, or else at a joint, on the wall that reflects more or is
// the first of two that are alike.
spec fn is_on_face(turn: Turn, surfaces: [Surface]) -> Bool {
  surface = surfaces.get(turn.surface) else return false
  beside = turn.beside else return rays.is_inside(turn.at, surface.segment)
  surfaces.get(beside) is some(other)
    and surface.is_wall
    and other.is_wall
    and rays.is_joint(turn.at, surface.segment, other.segment)
    and surface.reflects_percent >= other.reflects_percent
    and (surface.reflects_percent > other.reflects_percent or turn.surface < beside)
}

spec fn Turn.is_on(self, index: Int) -> Bool { index == @surface or @beside == index }

spec fn is_open(surfaces: [Surface], from: Place, to: Place, own: Turn, other_own: Turn) -> Bool {
  every index, surface in surfaces {
    own.is_on(index) or other_own.is_on(index) or rays.misses(from, to, surface.segment)
  }
}

// Whether one of the routes bounces off the same surfaces as the path, at the same points.
spec fn is_among(path: Path, routes: [Route]) -> Bool {
  any route in routes {
    match (route.path(), path) {
      (:direct, :direct) => true
      (:once(its), :once(only)) => its.is_same(only)
      (:twice(its_first, its_second), :twice(first, second)) =>
        its_first.is_same(first) and its_second.is_same(second)
      else => false
    }
  }
}

spec fn Turn.is_same(self, other: Turn) -> Bool {
  @surface == other.surface and @beside == other.beside and are_one_point(@at, other.at)
}

spec fn Path.has_points_of(self, other: Path) -> Bool {
  match (self, other) {
    (:direct, :direct) => true
    (:once(only), :once(its)) => are_one_point(only.at, its.at)
    (:twice(first, second), :twice(its_first, its_second)) =>
      are_one_point(first.at, its_first.at) and are_one_point(second.at, its_second.at)
    else => false
  }
}

// The surfaces that it bounces off, with -1 for a bounce that it doesn't make.
spec fn Path.order(self) -> (Int, Int) {
  match self {
    :direct => (-1, -1)
    :once(only) => (only.surface, -1)
    :twice(first, second) => (first.surface, second.surface)
  }
}

// The tracer tries the orders from lowest to highest.
spec fn is_done_before(
  next: (Int, Int),
  found: [Route],
  surfaces: [Surface],
  source: Point,
  seat: Point,
) -> Bool {
  found.all_distinct(route => route.path().order())
    and every route in found {
      is_lower(route.path().order(), next) and is_real(route.path(), surfaces, source, seat)
    }
    and every path: Path {
      if is_lower(path.order(), next) and is_real(path, surfaces, source, seat) {
        is_among(path, found)
      }
    }
}

spec fn is_lower(a: (Int, Int), b: (Int, Int)) -> Bool { a.0 < b.0 or (a.0 == b.0 and a.1 < b.1) }

proof fn once_passes_each_test(surfaces: [Surface], source: Point, seat: Point, turn: Turn) {
  require is_real(:once(turn), surfaces, source, seat)

  spec index = turn.surface
  spec at = turn.at
  spec mirror = surfaces[index].segment
  claim surfaces[index].returns(spot_at(source), spot_at(seat))
  claim beam_between(mirrored(source, mirror), rays.unmirrored(seat)).strikes(mirror) is some(spot)
    and bounce_at(surfaces, index, spot) is some(bounce)
    and bounce.turn().is_same(turn)
    and is_open(surfaces, place_of(source), spot.place(), turn, turn)
    and is_open(surfaces, place_of(seat), spot.place(), turn, turn)

  rays.one_bounce_is_struck(source, at, seat, mirror)
  if beam_between(mirrored(source, mirror), rays.unmirrored(seat)).strikes(mirror) is some(spot) {
    (start, end) = (place_of(source), place_of(seat))
    turn_is_bounce(surfaces, start, turn, end, spot)

    // The spot is the same point as `at`, so the source's leg is still open.
    still_open(surfaces, start, at, start, spot.place(), turn, turn)

    // So is the seat's leg.
    still_open(surfaces, end, at, end, spot.place(), turn, turn)
  }
}

proof fn twice_passes_each_test(
  surfaces: [Surface],
  source: Point,
  seat: Point,
  one: Turn,
  other: Turn,
) {
  require is_real(:twice(one, other), surfaces, source, seat)

  spec first = one.surface
  spec second = other.surface
  spec at = one.at
  spec next = other.at
  spec mirror = surfaces[first].segment
  spec next_mirror = surfaces[second].segment
  spec beam = beam_between(mirrored(source, mirror), mirrored(seat, next_mirror))
  claim beam.leg_across(mirror, next_mirror) is some(middle)
    and bounce_at(surfaces, first, middle.from) is some(bounce)
    and bounce.turn().is_same(one)
    and bounce_at(surfaces, second, middle.to) is some(next_bounce)
    and next_bounce.turn().is_same(other)
    and surfaces[first].returns(spot_at(source), middle.to)
    and surfaces[second].returns(middle.from, spot_at(seat))
    and is_open(surfaces, place_of(source), middle.from.place(), one, one)
    and is_open(surfaces, middle.from.place(), middle.to.place(), one, other)
    and is_open(surfaces, place_of(seat), middle.to.place(), other, other)

  rays.two_bounces_are_struck(source, at, next, seat, mirror, next_mirror)
  if beam.leg_across(mirror, next_mirror) is some(middle) {
    (start, end, from, to) =
      (place_of(source), place_of(seat), middle.from.place(), middle.to.place())
    turn_is_bounce(surfaces, start, one, next, middle.from)
    turn_is_bounce(surfaces, end, other, at, middle.to)
    still_open(surfaces, start, at, start, from, one, one)
    still_open(surfaces, at, next, from, to, one, other)
    still_open(surfaces, end, next, end, to, other, other)  // The last leg is run backwards.
  }
}

// At a joint, the first wall that continues the mirror is the turn's own, or it would be in the
// way.
proof fn turn_is_bounce(surfaces: [Surface], from: Place, turn: Turn, to: Place, spot: Spot) {
  require turns_at(turn, surfaces, from, to) and is_open(surfaces, from, turn.at, turn, turn)
  require are_one_point(spot.place(), turn.at)
    and rays.is_on(spot.place(), surfaces[turn.surface].segment)
  claim bounce_at(surfaces, turn.surface, spot) is some(bounce) and bounce.turn().is_same(turn)

  mirror = surfaces[turn.surface].segment
  rays.inside_unless_at_end(spot, turn.at, mirror)
  if turn.beside is some(beside) {
    rays.joint_if_continued(spot, turn.at, mirror, surfaces[beside].segment)
    if spot.end_of(mirror) is some(end) {
      prove every index, other in surfaces {
        if mirror.continues(other.segment, end) { index == beside }
      } by {
        // Any wall that continues the mirror has a joint here, which the leg touches.
        rays.joint_if_continued(spot, turn.at, mirror, other.segment)
        rays.joint_is_touched(from, turn.at, mirror, other.segment)
      }
    }
  }
}

proof fn points_decide_order(
  surfaces: [Surface],
  source: Point,
  seat: Point,
  one: Path,
  other: Path,
) {
  require is_real(one, surfaces, source, seat) and is_real(other, surfaces, source, seat)
  require one.has_points_of(other)
  claim one.order() == other.order()

  match (one, other) {
    (:once(only), :once(its)) => one_surface_reflects(surfaces, source, only, its)
    (:twice(first, second), :twice(its_first, its_second)) => {
      one_surface_reflects(surfaces, source, first, its_first)
      one_surface_reflects(surfaces, seat, second, its_second)
    }
    else => {}
  }
}

// Two surfaces at one point block each other unless it's their joint, and there just one reflects.
proof fn one_surface_reflects(surfaces: [Surface], from: Point, one: Turn, other: Turn) {
  require are_one_point(one.at, other.at)
  require is_on_face(one, surfaces) and rays.is_on(one.at, surfaces[one.surface].segment)
  require is_on_face(other, surfaces) and rays.is_on(other.at, surfaces[other.surface].segment)
  require is_open(surfaces, place_of(from), one.at, one, one)
  require is_open(surfaces, place_of(from), other.at, other, other)
  claim one.surface == other.surface

  rays.end_is_touched(place_of(from), one.at, other.at, surfaces[other.surface].segment)
  rays.end_is_touched(place_of(from), other.at, one.at, surfaces[one.surface].segment)
}

proof fn still_open(
  surfaces: [Surface],
  from: Place,
  to: Place,
  same_from: Place,
  same_to: Place,
  own: Turn,
  other_own: Turn,
) {
  require from.scale > 0 and same_from.scale > 0 and are_one_point(same_from, from)
  require to.scale > 0 and same_to.scale > 0 and are_one_point(same_to, to)
  require is_open(surfaces, from, to, own, other_own)
  claim is_open(surfaces, same_from, same_to, own, other_own)

  prove every index, surface in surfaces {
    own.is_on(index) or other_own.is_on(index) or rays.misses(same_from, same_to, surface.segment)
  } by {
    rays.same_misses(from, to, same_from, same_to, surface.segment)
  }
}

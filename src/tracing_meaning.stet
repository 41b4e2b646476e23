// What a real path is, and why the tracer finds each one.
part of tracing

// Like a Route, but it may turn at any rational place, however long its fraction.
pub spec type Path = direct | once(Turn) | twice(Turn, Turn)
pub spec data Turn { surface: Int, at: Place }

spec fn Route.path(self) -> Path {
  match self {
    :direct => :direct
    :once(only) => :once(only.turn())
    :twice(first, second) => :twice(first.turn(), second.turn())
  }
}

spec fn Bounce.turn(self) -> Turn { Turn { surface: @surface, at: @at.place() } }

// Whether each bounce is a true reflection within its surface, and no leg has a point in common
// with any other surface.
spec fn is_real(path: Path, surfaces: [Surface], source: Point, seat: Point) -> Bool {
  (start, end) = (place_of(source), place_of(seat))
  match path {
    :direct => every surface in surfaces { rays.misses(start, end, surface.segment) }
    :once(only) => turns_at(only, surfaces, start, end)
      and is_open(surfaces, start, only.at, only.surface, only.surface)
      and is_open(surfaces, end, only.at, only.surface, only.surface)
    :twice(first, second) => turns_at(first, surfaces, start, second.at)
      and turns_at(second, surfaces, first.at, end)
      and is_open(surfaces, start, first.at, first.surface, first.surface)
      and is_open(surfaces, first.at, second.at, first.surface, second.surface)
      and is_open(surfaces, end, second.at, second.surface, second.surface)
  }
}

spec fn turns_at(turn: Turn, surfaces: [Surface], from: Place, to: Place) -> Bool {
  surfaces.get(turn.surface) is some(surface)
    and surface.reflects_percent > 0
    and rays.is_inside(turn.at, surface.segment)
    and rays.reflects(from, turn.at, to, surface.segment)
}

spec fn is_open(surfaces: [Surface], from: Place, to: Place, own: Int, other_own: Int) -> Bool {
  every index, surface in surfaces {
    index == own or index == other_own or rays.misses(from, to, surface.segment)
  }
}

// Whether one of the routes bounces off the same surfaces as the path, at the same points.
spec fn is_among(path: Path, routes: [Route]) -> Bool {
  any route in routes {
    match (route.path(), path) {
      (:direct, :direct) => true
      (:once(its), :once(only)) => its.is_same(only)
      (:twice(its_first, its_second), :twice(first, second)) =>
        its_first.is_same(first) and its_second.is_same(second)
      else => false
    }
  }
}

spec fn Turn.is_same(self, other: Turn) -> Bool {
  @surface == other.surface and are_one_point(@at, other.at)
}

// The surfaces that it bounces off, with -1 for a bounce that it doesn't make.
spec fn Path.order(self) -> (Int, Int) {
  match self {
    :direct => (-1, -1)
    :once(only) => (only.surface, -1)
    :twice(first, second) => (first.surface, second.surface)
  }
}

// The tracer tries the orders from lowest to highest.
spec fn is_done_before(
  next: (Int, Int),
  found: [Route],
  surfaces: [Surface],
  source: Point,
  seat: Point,
) -> Bool {
  found.all_distinct(route => route.path().order())
    and every route in found {
      is_lower(route.path().order(), next) and is_real(route.path(), surfaces, source, seat)
    }
    and every path: Path {
      if is_lower(path.order(), next) and is_real(path, surfaces, source, seat) {
        is_among(path, found)
      }
    }
}

spec fn is_lower(a: (Int, Int), b: (Int, Int)) -> Bool { a.0 < b.0 or (a.0 == b.0 and a.1 < b.1) }

proof fn once_passes_each_test(
  surfaces: [Surface],
  source: Point,
  seat: Point,
  index: Size,
  at: Place,
) {
  require is_real(:once(Turn { surface: index, at }), surfaces, source, seat)

  spec mirror = surfaces[index].segment
  claim surfaces[index].returns(spot_at(source), spot_at(seat))
  claim beam_between(mirrored(source, mirror), rays.unmirrored(seat)).strikes(mirror) is some(spot)
    and are_one_point(spot.place(), at)
    and is_open(surfaces, place_of(source), spot.place(), index, index)
    and is_open(surfaces, place_of(seat), spot.place(), index, index)

  rays.one_bounce_is_struck(source, at, seat, mirror)
  if beam_between(mirrored(source, mirror), rays.unmirrored(seat)).strikes(mirror) is some(spot) {
    (start, end) = (place_of(source), place_of(seat))

    // The spot is the same point as `at`, so the source's leg is still open.
    still_open(surfaces, start, at, start, spot.place(), index, index)

    // So is the seat's leg.
    still_open(surfaces, end, at, end, spot.place(), index, index)
  }
}

proof fn twice_passes_each_test(
  surfaces: [Surface],
  source: Point,
  seat: Point,
  first: Size,
  at: Place,
  second: Size,
  next: Place,
) {
  require is_real(
    :twice(Turn { surface: first, at }, Turn { surface: second, at: next }),
    surfaces,
    source,
    seat,
  )

  spec mirror = surfaces[first].segment
  spec next_mirror = surfaces[second].segment
  spec beam = beam_between(mirrored(source, mirror), mirrored(seat, next_mirror))
  claim beam.leg_across(mirror, next_mirror) is some(middle)
    and are_one_point(middle.from.place(), at)
    and are_one_point(middle.to.place(), next)
    and surfaces[first].returns(spot_at(source), middle.to)
    and surfaces[second].returns(middle.from, spot_at(seat))
    and is_open(surfaces, place_of(source), middle.from.place(), first, first)
    and is_open(surfaces, middle.from.place(), middle.to.place(), first, second)
    and is_open(surfaces, place_of(seat), middle.to.place(), second, second)

  rays.two_bounces_are_struck(source, at, next, seat, mirror, next_mirror)
  if beam.leg_across(mirror, next_mirror) is some(middle) {
    (start, end, from, to) =
      (place_of(source), place_of(seat), middle.from.place(), middle.to.place())
    still_open(surfaces, start, at, start, from, first, first)
    still_open(surfaces, at, next, from, to, first, second)
    still_open(surfaces, end, next, end, to, second, second)  // The last leg is run backwards.
  }
}

proof fn still_open(
  surfaces: [Surface],
  from: Place,
  to: Place,
  same_from: Place,
  same_to: Place,
  own: Int,
  other_own: Int,
) {
  require from.scale > 0 and same_from.scale > 0 and are_one_point(same_from, from)
  require to.scale > 0 and same_to.scale > 0 and are_one_point(same_to, to)
  require is_open(surfaces, from, to, own, other_own)
  claim is_open(surfaces, same_from, same_to, own, other_own)

  prove every index, surface in surfaces {
    index == own or index == other_own or rays.misses(same_from, same_to, surface.segment)
  } by {
    rays.same_misses(from, to, same_from, same_to, surface.segment)
  }
}

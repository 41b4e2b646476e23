// Finds every path of up to two bounces from a performer to a seat, by the method of mirror images.
part tracing_meaning

import ./brief { Percent }
import ./geometry { Point, Segment }
import ./rays {
  Image, Leg, Place, Spot, are_on_one_side, are_one_point, beam_between, leg_from, mirrored,
  place_of, spot_at,
}

// A wall or a panel. It blocks sound, and reflects it from both faces.
pub data Surface { segment: Segment, reflects_percent: Percent }

// `surface` is a position in the list of surfaces.
pub data Bounce { surface: Size, at: Spot }

pub type Route = direct | once(Bounce) | twice(Bounce, Bounce)

pub fn Route.bounces(self) -> List<Bounce> {
  claim result.size <= 2
  claim @path().order() == (result.get(0)?.surface else -1, result.get(1)?.surface else -1)

  match self {
    :direct => []
    :once(bounce) => [bounce]
    :twice(first, second) => [first, second]
  }
}

pub fn routes(surfaces: [Surface], source: Point, seat: Point) -> List<Route> {
  claim every route in result { is_real(route.path(), surfaces, source, seat) }
  claim every path: Path {
    if is_real(path, surfaces, source, seat) { is_among(path, result) }
  }

  claim result.all_distinct(route => route.path().order())

  var found = List<Route>()
  if direct_obstacle(surfaces, source, seat) is none { found.push(:direct) }

  seat_images = surfaces.map(surface => mirrored(seat, surface.segment))
  for first, surface in surfaces {
    invariant is_done_before((first, -1), found, surfaces, source, seat)

    source_image = mirrored(source, surface.segment)
    if bounce_once(surfaces, source, seat, first, source_image) is some(route) { found.push(route) }
    for second, seat_image in seat_images {
      invariant is_done_before((first, second), found, surfaces, source, seat)

      route = bounce_twice(surfaces, source, seat, first, second, source_image, seat_image)
      found.push(route else continue)
    }
  }

  found
}

// Returns the position of a surface that stands between the two points.
pub fn direct_obstacle(surfaces: [Surface], source: Point, seat: Point) -> Size? {
  claim match result {
    some(index) => index < surfaces.size
      and not rays.misses(place_of(source), place_of(seat), surfaces[index].segment)
    none => is_real(:direct, surfaces, source, seat)
  }

  leg = leg_from(source, spot_at(seat))
  surfaces.find_where(surface => leg.touches(surface.segment))
}

fn bounce_once(
  surfaces: [Surface],
  source: Point,
  seat: Point,
  index: Size,
  source_image: Image,
) -> Route? {
  proved require index < surfaces.size and source_image == mirrored(source, surfaces[index].segment)
  claim if result is some(route) { is_real(route.path(), surfaces, source, seat) }
  claim if result is some(route) { route.path().order() == (index, -1) }
  claim every at: Place {
    if is_real(:once(Turn { surface: index, at }), surfaces, source, seat) {
      result is some(:once(bounce)) and are_one_point(bounce.at.place(), at)
    }
  } by {
    once_passes_each_test(surfaces, source, seat, index, at)
  }

  mirror = surfaces[index]
  if not mirror.returns(spot_at(source), spot_at(seat)) { return none }

  beam = beam_between(source_image, rays.unmirrored(seat))
  at = try beam.strikes(mirror.segment)
  proof rays.image_gives_reflection(source, at, spot_at(seat), mirror.segment, beam.line())
  if not is_clear(surfaces, leg_from(source, at), index, index) { return none }
  if not is_clear(surfaces, leg_from(seat, at), index, index) { return none }
  :once(Bounce { surface: index, at })
}

// The middle leg lies on the line from the source's image in the first surface to the seat's image
// in the second.
fn bounce_twice(
  surfaces: [Surface],
  source: Point,
  seat: Point,
  first: Size,
  second: Size,
  source_image: Image,
  seat_image: Image,
) -> Route? {
  proved require first < surfaces.size and source_image == mirrored(source, surfaces[first].segment)
  proved require second < surfaces.size and seat_image == mirrored(seat, surfaces[second].segment)
  claim if result is some(route) { is_real(route.path(), surfaces, source, seat) }
  claim if result is some(route) { route.path().order() == (first, second) }
  claim every at: Place, next: Place {
    if is_real(
      :twice(Turn { surface: first, at }, Turn { surface: second, at: next }),
      surfaces,
      source,
      seat,
    ) {
      result is some(:twice(one, other))
        and are_one_point(one.at.place(), at)
        and are_one_point(other.at.place(), next)
    }
  } by {
    twice_passes_each_test(surfaces, source, seat, first, at, second, next)
  }

  beam = beam_between(source_image, seat_image)
  middle = try beam.leg_across(surfaces[first].segment, surfaces[second].segment)
  if not surfaces[first].returns(spot_at(source), middle.to) { return none }
  if not surfaces[second].returns(middle.from, spot_at(seat)) { return none }
  proof rays.image_gives_reflection(
    source,
    middle.from,
    middle.to,
    surfaces[first].segment,
    beam.line(),
  )

  // The second bounce is the first of the same path, run backwards.
  proof rays.image_gives_reflection(
    seat,
    middle.to,
    middle.from,
    surfaces[second].segment,
    beam.line(),
  )

  if not is_clear(surfaces, leg_from(source, middle.from), first, first) { return none }
  if not is_clear(surfaces, middle, first, second) { return none }
  if not is_clear(surfaces, leg_from(seat, middle.to), second, second) { return none }
  :twice(Bounce { surface: first, at: middle.from }, Bounce { surface: second, at: middle.to })
}

// A surface only sends sound back to the side that it came from.
fn Surface.returns(self, from: Spot, to: Spot) -> Bool {
  @reflects_percent > 0 and are_on_one_side(from.across(@segment), to.across(@segment))
}

// Whether the leg touches nothing but the surfaces that it bounces off at its ends.
fn is_clear(surfaces: [Surface], leg: Leg, own: Size, other_own: Size) -> Bool {
  claim result == is_open(surfaces, leg.from.place(), leg.to.place(), own, other_own)

  for index, surface in surfaces {
    if index != own and index != other_own and leg.touches(surface.segment) { return false }
  }

  true
}

// Finds every path of up to two bounces from a performer to a seat, by the method of mirror images.
import ./brief { Percent }
import ./geometry { Point, Segment }
import ./rays { Image, Leg, Spot, are_on_one_side, beam_between, leg_from, mirrored, spot_at }

// A wall or a panel. It blocks sound, and reflects it from both faces.
pub data Surface { segment: Segment, reflects_percent: Percent }

// `surface` is a position in the list of surfaces.
pub data Bounce { surface: Size, at: Spot }

pub type Route = direct | once(Bounce) | twice(Bounce, Bounce)

pub fn Route.bounces(self) -> List<Bounce> {
  match self {
    :direct => []
    :once(bounce) => [bounce]
    :twice(first, second) => [first, second]
  }
}

pub fn routes(surfaces: [Surface], source: Point, seat: Point) -> List<Route> {
  claim every route in result { is_real(route, surfaces, spot_at(source), spot_at(seat)) }

  var found = List<Route>()
  if direct_obstacle(surfaces, source, seat) is none { found.push(:direct) }

  seat_images = surfaces.map(surface => mirrored(seat, surface.segment))
  for first, surface in surfaces {
    source_image = mirrored(source, surface.segment)
    if bounce_once(surfaces, source, seat, first, source_image) is some(route) { found.push(route) }
    for second, seat_image in seat_images {
      route = bounce_twice(surfaces, source, seat, first, second, source_image, seat_image)
      found.push(route else continue)
    }
  }

  found
}

// Returns the position of a surface that stands between the two points.
pub fn direct_obstacle(surfaces: [Surface], source: Point, seat: Point) -> Size? {
  claim match result {
    some(index) => index < surfaces.size
      and not rays.misses(rays.place_of(source), rays.place_of(seat), surfaces[index].segment)
    none => is_real(:direct, surfaces, spot_at(source), spot_at(seat))
  }

  leg = leg_from(source, spot_at(seat))
  surfaces.find_where(surface => leg.touches(surface.segment))
}

fn bounce_once(
  surfaces: [Surface],
  source: Point,
  seat: Point,
  index: Size,
  source_image: Image,
) -> Route? {
  proved require index < surfaces.size and source_image == mirrored(source, surfaces[index].segment)
  claim if result is some(route) { is_real(route, surfaces, spot_at(source), spot_at(seat)) }

  mirror = surfaces[index]
  if not mirror.returns(spot_at(source), spot_at(seat)) { return none }

  beam = beam_between(source_image, rays.unmirrored(seat))
  at = try beam.strikes(mirror.segment)
  proof rays.image_gives_reflection(source, at, spot_at(seat), mirror.segment, beam.line())
  if not is_clear(surfaces, leg_from(source, at), index, index) { return none }
  if not is_clear(surfaces, leg_from(seat, at), index, index) { return none }
  :once(Bounce { surface: index, at })
}

// The middle leg lies on the line from the source's image in the first surface to the seat's image
// in the second.
fn bounce_twice(
  surfaces: [Surface],
  source: Point,
  seat: Point,
  first: Size,
  second: Size,
  source_image: Image,
  seat_image: Image,
) -> Route? {
  proved require first < surfaces.size and source_image == mirrored(source, surfaces[first].segment)
  proved require second < surfaces.size and seat_image == mirrored(seat, surfaces[second].segment)
  claim if result is some(route) { is_real(route, surfaces, spot_at(source), spot_at(seat)) }

  beam = beam_between(source_image, seat_image)
  middle = try beam.leg_across(surfaces[first].segment, surfaces[second].segment)
  if not surfaces[first].returns(spot_at(source), middle.to) { return none }
  if not surfaces[second].returns(middle.from, spot_at(seat)) { return none }
  proof rays.image_gives_reflection(
    source,
    middle.from,
    middle.to,
    surfaces[first].segment,
    beam.line(),
  )

  // The second bounce is the first of the same path, run backwards.
  proof rays.image_gives_reflection(
    seat,
    middle.to,
    middle.from,
    surfaces[second].segment,
    beam.line(),
  )

  if not is_clear(surfaces, leg_from(source, middle.from), first, first) { return none }
  if not is_clear(surfaces, middle, first, second) { return none }
  if not is_clear(surfaces, leg_from(seat, middle.to), second, second) { return none }
  :twice(Bounce { surface: first, at: middle.from }, Bounce { surface: second, at: middle.to })
}

// A surface only sends sound back to the side that it came from.
fn Surface.returns(self, from: Spot, to: Spot) -> Bool {
  @reflects_percent > 0 and are_on_one_side(from.across(@segment), to.across(@segment))
}

// Whether the leg touches nothing but the surfaces that it bounces off at its ends.
fn is_clear(surfaces: [Surface], leg: Leg, own: Size, other_own: Size) -> Bool {
  claim if result { is_open(surfaces, leg.from, leg.to, own, other_own) }

  for index, surface in surfaces {
    if index != own and index != other_own and leg.touches(surface.segment) { return false }
  }

  true
}

// Whether each bounce is a true reflection within its surface, and no leg has a point in common
// with any other surface.
spec fn is_real(route: Route, surfaces: [Surface], source: Spot, seat: Spot) -> Bool {
  match route {
    :direct => every surface in surfaces {
      rays.misses(source.place(), seat.place(), surface.segment)
    }
    :once(only) => turns_at(only, surfaces, source, seat)
      and is_open(surfaces, source, only.at, only.surface, only.surface)
      and is_open(surfaces, seat, only.at, only.surface, only.surface)
    :twice(first, second) => turns_at(first, surfaces, source, second.at)
      and turns_at(second, surfaces, first.at, seat)
      and is_open(surfaces, source, first.at, first.surface, first.surface)
      and is_open(surfaces, first.at, second.at, first.surface, second.surface)
      and is_open(surfaces, seat, second.at, second.surface, second.surface)
  }
}

spec fn turns_at(bounce: Bounce, surfaces: [Surface], from: Spot, to: Spot) -> Bool {
  surfaces.get(bounce.surface) is some(surface)
    and surface.reflects_percent > 0
    and rays.is_inside(bounce.at.place(), surface.segment)
    and rays.reflects(from.place(), bounce.at.place(), to.place(), surface.segment)
}

spec fn is_open(surfaces: [Surface], from: Spot, to: Spot, own: Int, other_own: Int) -> Bool {
  every index, surface in surfaces {
    index == own or index == other_own or rays.misses(from.place(), to.place(), surface.segment)
  }
}

// Finds every path of up to two bounces from a performer to a seat, by the method of mirror images.
part tracing_meaning

import ./brief { Percent }
import ./geometry { Point, Segment }
import ./rays {
  Image, Leg, Place, Spot, are_on_one_side, are_one_point, beam_between, leg_from, mirrored,
  place_of, spot_at,
}

// A wall or a panel. It blocks sound, and reflects it from both faces.
pub data Surface { segment: Segment, reflects_percent: Percent, is_wall: Bool }

// `surface` is a position in the list of surfaces. At a joint, `beside` is that of the other wall.
pub data Bounce { surface: Size, beside: Size?, at: Spot }

fn Bounce.is_on(self, index: Size) -> Bool { index == @surface or @beside == index }

pub type Route = direct | once(Bounce) | twice(Bounce, Bounce)

pub fn Route.bounces(self) -> List<Bounce> {
  claim result.size <= 2
  claim @path().order() == (result.get(0)?.surface else -1, result.get(1)?.surface else -1)

  match self {
    :direct => []
    :once(bounce) => [bounce]
    :twice(first, second) => [first, second]
  }
}

pub fn routes(surfaces: [Surface], source: Point, seat: Point) -> List<Route> {
  claim every route in result { is_real(route.path(), surfaces, source, seat) }
  claim every path: Path {
    if is_real(path, surfaces, source, seat) { is_among(path, result) }
  }

  // No path is found twice, even by way of a joint's two walls.
  claim result.all_distinct(route => route.path().order())
  claim every one in result, other in result {
    if one.path().has_points_of(other.path()) { one.path().order() == other.path().order() }
  } by {
    points_decide_order(surfaces, source, seat, one.path(), other.path())
  }

  var found = List<Route>()
  if direct_obstacle(surfaces, source, seat) is none { found.push(:direct) }

  seat_images = surfaces.map(surface => mirrored(seat, surface.segment))
  for first, surface in surfaces {
    invariant is_done_before((first, -1), found, surfaces, source, seat)

    source_image = mirrored(source, surface.segment)
    if bounce_once(surfaces, source, seat, first, source_image) is some(route) { found.push(route) }
    for second, seat_image in seat_images {
      invariant is_done_before((first, second), found, surfaces, source, seat)

      route = bounce_twice(surfaces, source, seat, first, second, source_image, seat_image)
      found.push(route else continue)
    }
  }

  found
}

// Returns the position of a surface that stands between the two points.
pub fn direct_obstacle(surfaces: [Surface], source: Point, seat: Point) -> Size? {
  claim match result {
    some(index) => index < surfaces.size
      and not rays.misses(place_of(source), place_of(seat), surfaces[index].segment)
    none => is_real(:direct, surfaces, source, seat)
  }

  leg = leg_from(source, spot_at(seat))
  surfaces.find_where(surface => leg.touches(surface.segment))
}

fn bounce_once(
  surfaces: [Surface],
  source: Point,
  seat: Point,
  index: Size,
  source_image: Image,
) -> Route? {
  proved require index < surfaces.size and source_image == mirrored(source, surfaces[index].segment)
  claim if result is some(route) { is_real(route.path(), surfaces, source, seat) }
  claim if result is some(route) { route.path().order() == (index, -1) }
  claim every turn: Turn {
    if turn.surface == index and is_real(:once(turn), surfaces, source, seat) {
      result is some(:once(bounce)) and bounce.turn().is_same(turn)
    }
  } by {
    once_passes_each_test(surfaces, source, seat, turn)
  }

  mirror = surfaces[index]
  if not mirror.returns(spot_at(source), spot_at(seat)) { return none }

  beam = beam_between(source_image, rays.unmirrored(seat))
  at = try beam.strikes(mirror.segment)
  proof rays.image_gives_reflection(source, at, spot_at(seat), mirror.segment, beam.line())
  bounce = try bounce_at(surfaces, index, at)
  if not is_clear(surfaces, leg_from(source, at), bounce, bounce) { return none }
  if not is_clear(surfaces, leg_from(seat, at), bounce, bounce) { return none }
  :once(bounce)
}

// The middle leg lies on the line from the source's image in the first surface to the seat's image
// in the second.
fn bounce_twice(
  surfaces: [Surface],
  source: Point,
  seat: Point,
  first: Size,
  second: Size,
  source_image: Image,
  seat_image: Image,
) -> Route? {
  proved require first < surfaces.size and source_image == mirrored(source, surfaces[first].segment)
  proved require second < surfaces.size and seat_image == mirrored(seat, surfaces[second].segment)
  claim if result is some(route) { is_real(route.path(), surfaces, source, seat) }
  claim if result is some(route) { route.path().order() == (first, second) }
  claim every turn: Turn, next: Turn {
    if turn.surface == first
        and next.surface == second
        and is_real(:twice(turn, next), surfaces, source, seat) {
      result is some(:twice(one, other)) and one.turn().is_same(turn) and other.turn().is_same(next)
    }
  } by {
    twice_passes_each_test(surfaces, source, seat, turn, next)
  }

  beam = beam_between(source_image, seat_image)
  middle = try beam.leg_across(surfaces[first].segment, surfaces[second].segment)
  if not surfaces[first].returns(spot_at(source), middle.to) { return none }
  if not surfaces[second].returns(middle.from, spot_at(seat)) { return none }
  proof rays.image_gives_reflection(
    source,
    middle.from,
    middle.to,
    surfaces[first].segment,
    beam.line(),
  )

  // The second bounce is the first of the same path, run backwards.
  proof rays.image_gives_reflection(
    seat,
    middle.to,
    middle.from,
    surfaces[second].segment,
    beam.line(),
  )

  one = try bounce_at(surfaces, first, middle.from)
  other = try bounce_at(surfaces, second, middle.to)
  if not is_clear(surfaces, leg_from(source, middle.from), one, one) { return none }
  if not is_clear(surfaces, middle, one, other) { return none }
  if not is_clear(surfaces, leg_from(seat, middle.to), other, other) { return none }
  :twice(one, other)
}

// An end only reflects at a joint, and there just one of the two walls does. Anything else that
// touches the joint is left for `is_clear` to find.
fn bounce_at(surfaces: [Surface], index: Size, at: Spot) -> Bounce? {
  proved require index < surfaces.size
    and surfaces[index].segment.from != surfaces[index].segment.to
  proved require rays.is_on(at.place(), surfaces[index].segment)
  claim if result is some(bounce) {
    bounce.surface == index and bounce.at == at and is_on_face(bounce.turn(), surfaces)
  }

  mirror = surfaces[index]
  end = at.end_of(mirror.segment) else return Bounce { surface: index, beside: none, at }
  if not mirror.is_wall { return none }
  beside = try surfaces.find_where(it => it.is_wall and mirror.segment.continues(it.segment, end))
  if (mirror.reflects_percent, beside) < (surfaces[beside].reflects_percent, index) { return none }
  proof rays.joint_if_continued(at, at.place(), mirror.segment, surfaces[beside].segment)
  Bounce { surface: index, beside, at }
}

// A surface only sends sound back to the side that it came from.
fn Surface.returns(self, from: Spot, to: Spot) -> Bool {
  @reflects_percent > 0 and are_on_one_side(from.across(@segment), to.across(@segment))
}

// Whether the leg touches nothing but the surfaces that the bounces at its ends are on.
fn is_clear(surfaces: [Surface], leg: Leg, own: Bounce, other_own: Bounce) -> Bool {
  claim result == is_open(surfaces, leg.from.place(), leg.to.place(), own.turn(), other_own.turn())

  for index, surface in surfaces {
    if not own.is_on(index) and not other_own.is_on(index) and leg.touches(surface.segment) {
      return false
    }
  }

  true
}

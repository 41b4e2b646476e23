// Why the method of images misses nothing: if sound truly reflects at some place, then the beam
// between the images strikes the mirror just there.
part of rays

pub proof fn one_bounce_is_struck(source: Point, at: Place, seat: Point, mirror: Segment) {
  require is_on(at, mirror) and reflects(place_of(source), at, place_of(seat), mirror)
  claim are_on_one_side(spot_at(source).across(mirror), spot_at(seat).across(mirror))
  claim beam_between(mirrored(source, mirror), unmirrored(seat)).strikes(mirror) is some(spot)
    and are_one_point(spot.place(), at)

  reflection_gives_image(source, at, place_of(seat), mirror)
  is_struck(mirrored(source, mirror), at, unmirrored(seat), mirror)
}

// This is about the first of two bounces. The second is the first of the same path, run backwards.
proof fn first_bounce_is_between_images(
  source: Point,
  at: Place,
  next: Place,
  seat: Point,
  mirror: Segment,
  next_mirror: Segment,
) {
  require is_on(at, mirror) and reflects(place_of(source), at, next, mirror)
  require is_on(next, next_mirror) and reflects(place_of(seat), next, at, next_mirror)
  claim passes_through(
    mirrored(source, mirror).place(),
    at,
    mirrored(seat, next_mirror).place(),
    mirror,
  )

  (source_image, seat_image) =
    (mirrored(source, mirror).place(), mirrored(seat, next_mirror).place())
  reflection_gives_image(source, at, next, mirror)
  reflection_gives_image(seat, next, at, next_mirror)

  // Both images are on the line of the middle leg, and the seat's is beyond its far end.
  middle = line_through(at, next)
  if are_one_point(at, next) { same_side(line_of(mirror), at, next) }
  are_in_a_row(middle, source_image, at, seat_image)
  stays_on_its_side(at, next, seat_image, line_of(mirror), line_of(next_mirror))
}

pub proof fn two_bounces_are_struck(
  source: Point,
  at: Place,
  next: Place,
  seat: Point,
  mirror: Segment,
  next_mirror: Segment,
) {
  require is_on(at, mirror) and reflects(place_of(source), at, next, mirror)
  require is_on(next, next_mirror) and reflects(at, next, place_of(seat), next_mirror)
  claim beam_between(mirrored(source, mirror), mirrored(seat, next_mirror))
        .leg_across(mirror, next_mirror)
      is some(leg)
    and are_one_point(leg.from.place(), at)
    and are_one_point(leg.to.place(), next)
    and are_on_one_side(spot_at(source).across(mirror), leg.to.across(mirror))
    and are_on_one_side(leg.from.across(next_mirror), spot_at(seat).across(next_mirror))

  (source_image, seat_image) = (mirrored(source, mirror), mirrored(seat, next_mirror))
  first_bounce_is_between_images(source, at, next, seat, mirror, next_mirror)
  first_bounce_is_between_images(seat, next, at, source, next_mirror, mirror)
  is_struck(source_image, at, seat_image, mirror)
  is_struck(source_image, next, seat_image, next_mirror)
  reflection_gives_image(source, at, next, mirror)
  reflection_gives_image(seat, next, at, next_mirror)
  if beam_between(source_image, seat_image).leg_across(mirror, next_mirror) is some(leg) {
    same_side(line_of(mirror), leg.to.place(), next)
    same_side(line_of(next_mirror), leg.from.place(), at)

    // `across` is a height above the mirror's own line.
    prove leg.to.across(mirror) == line_of(mirror).height(leg.to.place())
    prove leg.from.across(next_mirror) == line_of(next_mirror).height(leg.from.place())
  }
}

// Whether the straight line between two places on either side of the mirror crosses it at `at`.
spec fn passes_through(from: Place, at: Place, to: Place, mirror: Segment) -> Bool {
  from.scale > 0
    and to.scale > 0
    and have_one_sign(-line_of(mirror).height(from), line_of(mirror).height(to))
    and area(from, at, to) == 0
}

// The converse of `image_gives_reflection`.
proof fn reflection_gives_image(point: Point, at: Place, to: Place, mirror: Segment) {
  require is_on(at, mirror) and to.scale > 0 and reflects(place_of(point), at, to, mirror)
  claim at.scale > 0 and line_of(mirror).has(at)
  claim have_one_sign(spot_at(point).across(mirror), line_of(mirror).height(to))
  claim passes_through(mirrored(point, mirror).place(), at, to, mirror)

  (line, image) = (line_of(mirror), mirrored(point, mirror).place())
  (back, on) = (step(at, place_of(point), mirror), step(at, to, mirror))
  prove spot_at(point).across(mirror) == line.height(place_of(point))
  prove back.off == at.scale * line.height(place_of(point)) - line.height(at)
  prove on.off == at.scale * line.height(to) - to.scale * line.height(at)
  prove line.height(image) == -image.scale * line.height(place_of(point))
  prove image.scale > 0
  prove back.sideways * on.off + on.sideways * back.off
    == -at.scale * area(image, at, to) - 2 * on.sideways * line.height(at)
}

spec fn line_through(p: Place, q: Place) -> Line {
  Line {
    a: p.y * q.scale - q.y * p.scale,
    b: q.x * p.scale - p.x * q.scale,
    c: p.x * q.y - q.x * p.y,
  }
}

// A ray that leaves one line and passes through another is still on the same side of the first.
proof fn stays_on_its_side(from: Place, through: Place, to: Place, left: Line, passed: Line) {
  require from.scale > 0 and through.scale > 0 and to.scale > 0 and area(to, through, from) == 0
  require left.has(from) and not left.has(through)
  require passed.has(through) and have_one_sign(-passed.height(to), passed.height(from))
  claim have_one_sign(left.height(through), left.height(to))

  spec reach = passed.height(from) * to.scale - passed.height(to) * from.scale
  prove left.height(to) * (passed.height(from) * through.scale) == left.height(through) * reach
}

proof fn is_struck(from: Image, at: Place, to: Image, mirror: Segment) {
  require is_on(at, mirror)
  require passes_through(from.place(), at, to.place(), mirror)
    or passes_through(to.place(), at, from.place(), mirror)
  claim beam_between(from, to).strikes(mirror) is some(spot) and are_one_point(spot.place(), at)

  line = beam_between(from, to).line()
  (start, end) = (line.height(place_of(mirror.from)), line.height(place_of(mirror.to)))
  prove line.height(at) == -area(from.place(), at, to.place()) == area(to.place(), at, from.place())
  prove end - start
    == line_of(mirror).height(from.place()) * to.scale
      - line_of(mirror).height(to.place()) * from.scale
  prove start != end
  prove every weights: Weights {
    if weights.are_shares() and at == along(mirror, weights) {
      beam_between(from, to).strikes(mirror) is some(spot) and are_one_point(spot.place(), at)
    }
  } by {
    height_of_mix(line, place_of(mirror.from), place_of(mirror.to), weights)
    prove not have_one_sign(start, end)
    same_proportion(mirror, Weights { first: end.abs(), second: start.abs() }, weights)
  }
}

proof fn same_proportion(segment: Segment, these: Weights, those: Weights) {
  require these.first * those.second == these.second * those.first
  claim are_one_point(along(segment, these), along(segment, those))
}

// What a leg misses doesn't depend on how its ends are written.
pub proof fn same_misses(
  from: Place,
  to: Place,
  same_from: Place,
  same_to: Place,
  segment: Segment,
) {
  require from.scale > 0 and same_from.scale > 0 and are_one_point(same_from, from)
  require to.scale > 0 and same_to.scale > 0 and are_one_point(same_to, to)
  claim if misses(from, to, segment) { misses(same_from, same_to, segment) }

  prove every leg: Weights, bar: Weights {
    if meet(same_from, same_to, leg, segment, bar) { not misses(from, to, segment) }
  } by {
    scaled = Weights {
      first: leg.first * same_from.scale * to.scale,
      second: leg.second * same_to.scale * from.scale,
    }

    prove meet(from, to, scaled, segment, bar.times(from.scale * to.scale))
  }
}

// A slow tracer in fractions of any size, written from the textbook. It mirrors the source in each
// surface in turn, and then walks back from the seat. It shares no code with the real one.
import big { Integer }
import ./geometry { Point, Segment }
import ./tracing { Surface }

data Fraction { top: Integer, bottom: Integer }  // The bottom is positive.

fn whole(n: Int) -> Fraction {
  Fraction { top: Integer.from_int(n), bottom: Integer.from_int(1) }
}

fn Fraction.plus(self, other: Fraction) -> Fraction {
  if @bottom == other.bottom {
    return Fraction { top: @top.add(other.top), bottom: @bottom }
  }

  top = @top.mul(other.bottom).add(other.top.mul(@bottom))
  Fraction { top, bottom: @bottom.mul(other.bottom) }
}

fn Fraction.minus(self, other: Fraction) -> Fraction { @plus(other.times(whole(-1))) }

fn Fraction.times(self, other: Fraction) -> Fraction {
  Fraction { top: @top.mul(other.top), bottom: @bottom.mul(other.bottom) }
}

fn Fraction.over(self, other: Fraction) -> Fraction {
  @times(Fraction { top: other.bottom.mul_int(other.top.sign()), bottom: other.top.abs() })
}

fn Fraction.to_float(self) -> F64 { @top.divide_to_float(@bottom) else panic("it's in the hall") }
fn Fraction.is_zero(self) -> Bool { @top.is_zero() }
fn Fraction.is_below_0(self) -> Bool { @top.sign() < 0 }
fn Fraction.is_above_1(self) -> Bool { @top.compare(@bottom) > 0 }
fn Fraction.is_0_to_1(self) -> Bool { not @is_below_0() and not @is_above_1() }
fn Fraction.is_inside_0_to_1(self) -> Bool { @top.sign() > 0 and @top.compare(@bottom) < 0 }

data Vector { x: Fraction, y: Fraction }

fn vector(point: Point) -> Vector { Vector { x: whole(point.x), y: whole(point.y) } }
fn Vector.plus(self, v: Vector) -> Vector { Vector { x: @x.plus(v.x), y: @y.plus(v.y) } }
fn Vector.minus(self, v: Vector) -> Vector { Vector { x: @x.minus(v.x), y: @y.minus(v.y) } }
fn Vector.times(self, k: Fraction) -> Vector { Vector { x: @x.times(k), y: @y.times(k) } }
fn Vector.dot(self, v: Vector) -> Fraction { @x.times(v.x).plus(@y.times(v.y)) }
fn Vector.cross(self, v: Vector) -> Fraction { @x.times(v.y).minus(@y.times(v.x)) }

// The points `start + step * t`, for t from 0 to 1.
data Span { start: Vector, step: Vector }

fn span(from: Vector, to: Vector) -> Span { Span { start: from, step: to.minus(from) } }
fn span_of(it: Surface) -> Span { span(vector(it.segment.from), vector(it.segment.to)) }
fn Span.at(self, t: Fraction) -> Vector { @start.plus(@step.times(t)) }
fn Span.nearest(self, v: Vector) -> Fraction { v.minus(@start).dot(@step).over(@step.dot(@step)) }
fn Span.mirror(self, v: Vector) -> Vector { @at(@nearest(v)).times(whole(2)).minus(v) }

// How far along each of the two their lines cross, unless they're parallel.
fn Span.crossing(self, other: Span) -> (Fraction, Fraction)? {
  (turn, gap) = (@step.cross(other.step), other.start.minus(@start))
  if turn.is_zero() { return none }
  (gap.cross(other.step).over(turn), gap.cross(@step).over(turn))
}

fn Span.meets(self, other: Span) -> Bool {
  if @crossing(other) is some((t, u)) { return t.is_0_to_1() and u.is_0_to_1() }
  if not other.start.minus(@start).cross(@step).is_zero() { return false }
  ends = [@nearest(other.start), @nearest(other.at(whole(1)))]
  not ends.all(t => t.is_below_0()) and not ends.all(t => t.is_above_1())
}

// Whether sound gets to the seat by bouncing off these surfaces, in this order.
pub fn is_heard(surfaces: [Surface], source: Point, seat: Point, order: [Size]) -> Bool {
  path(surfaces, source, seat, order) is not none
}

// The corners of that path, from the source to the seat.
pub fn path(surfaces: [Surface], source: Point, seat: Point, order: [Size]) -> List<(F64, F64)>? {
  if order.any(index => surfaces[index].reflects_percent == 0) { return none }
  var images: List<Vector> = [vector(source)]
  for i, index in order { images.push(span_of(surfaces[index]).mirror(images[i])) }

  // A bounce's partner is the other wall of its joint, or else its own surface.
  var corners: List<Vector> = [vector(seat)], partners = copy order
  for i in reverse 0..order.size {
    mirror = span_of(surfaces[order[i]])
    (on_mirror, on_ray) = mirror.crossing(span(corners[0], images[i + 1])) else return none
    if not on_mirror.is_0_to_1() or not on_ray.is_inside_0_to_1() { return none }
    if not on_mirror.is_inside_0_to_1() {
      Segment { from, to } = surfaces[order[i]].segment
      partners[i] = try partner_at(if on_mirror.is_zero() { from } else { to }, order[i], surfaces)
    }

    corners.insert(0, mirror.at(on_mirror))
  }

  corners.insert(0, vector(source))
  for i in 0..=order.size {
    for index, surface in surfaces {
      if order.get(i - 1) == index or order.get(i) == index { continue }
      if partners.get(i - 1) == index or partners.get(i) == index { continue }
      if span_of(surface).meets(span(corners[i], corners[i + 1])) { return none }
    }
  }

  corners.map(it => (it.x.to_float(), it.y.to_float()))
}

// Returns the other wall, if this end of the surface is a joint and the surface reflects there.
fn partner_at(end: Point, index: Size, surfaces: [Surface]) -> Size? {
  sharing = List
    .filled_by(surfaces.size, i => i)
    .filter(i => surfaces[i].segment.from == end or surfaces[i].segment.to == end)
  [first, second] = sharing else return none
  if not surfaces[first].is_wall or not surfaces[second].is_wall { return none }
  (one, other) = (step_from(end, surfaces[first]), step_from(end, surfaces[second]))
  if not one.cross(other).is_zero() or not one.dot(other).is_below_0() { return none }
  (reflecting, partner) = if surfaces[second].reflects_percent > surfaces[first].reflects_percent {
    (second, first)
  } else {
    (first, second)
  }

  if index == reflecting { partner } else { none }
}

fn step_from(end: Point, surface: Surface) -> Vector {
  span_of(surface).step.times(whole(if surface.segment.from == end { 1 } else { -1 }))
}

// Every order in which sound could bounce off up to two of this many surfaces.
pub fn orders_of(count: Size) -> List<List<Size>> {
  var orders: List<List<Size>> = [[]]
  for first in 0..count {
    orders.push([first])
    for second in 0..count { orders.push([first, second]) }
  }

  orders
}

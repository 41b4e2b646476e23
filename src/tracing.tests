import random
import ./geometry { Coordinate }
import ./samples { point, segment }
import ./tracing_model

fn hard(segment: Segment) -> Surface { Surface { segment, reflects_percent: 100, is_wall: false } }
fn soft(segment: Segment) -> Surface { Surface { segment, reflects_percent: 0, is_wall: false } }

// The surfaces that each route bounces off.
fn orders(surfaces: [Surface], source: Point, seat: Point) -> List<List<Size>> {
  routes(surfaces, source, seat).map(route => route.bounces().map(it => it.surface)).sorted()
}

fn across_stage(surfaces: [Surface]) -> Text {
  "{orders(surfaces, point(100, 300), point(500, 300))}"
}

test "a reflection has to strike the panel itself, and not its line" {
  expect across_stage([hard(segment(299, 100, 301, 100))]) == "[[], [0]]"
  expect across_stage([hard(segment(300, 100, 900, 100))]) == "[[]]"
  expect across_stage([hard(segment(301, 100, 900, 100))]) == "[[]]"
  expect across_stage([soft(segment(299, 100, 301, 100))]) == "[[]]"
}

test "sound doesn't pass through a panel" {
  expect across_stage([hard(segment(300, 0, 300, 600))]) == "[]"
}

test "any leg of a path can be blocked" {
  sides = [hard(segment(0, 100, 600, 100)), hard(segment(0, 500, 600, 500))]
  expect across_stage(sides) == "[[], [0], [0, 1], [1], [1, 0]]"

  // The path [0, 1] bounces at (200, 100) and (400, 500).
  on_a_leg = each(point(150, 200), point(275, 250), point(450, 400))
  screen = soft(segment(on_a_leg.x - 5, on_a_leg.y, on_a_leg.x + 5, on_a_leg.y))
  expect across_stage(sides + [screen]) == "[[], [0], [1], [1, 0]]"
}

test "a closed rectangle gives 1 direct path, 4 of one bounce and 8 of two" {
  corners = [point(0, 0), point(10_000, 0), point(10_000, 10_000), point(0, 10_000)]
  walls = List.filled_by(4, i => hard(Segment { from: corners[i], to: corners[(i + 1) % 4] }))
  found = orders(walls, point(1_234, 2_345), point(8_765, 6_001))
  expect [0, 1, 2].map(bounces => found.count(it => it.size == bounces)) == [1, 4, 8]
}

data Room { surfaces: List<Surface>, source: Point, seat: Point }

// A coarse grid makes many rays graze an end or run along a wall.
fn random_room(seed: u64, grid: Int) -> Room {
  var rng = random.new(seed)
  step = 10_000 / grid
  points = List.filled_by(14, _ => point(rng.below(grid + 1) * step, rng.below(grid + 1) * step))
  surfaces = List.filled_by(2 + rng.below(5), i => Surface {
    segment: Segment { from: points[2 * i + 2], to: points[2 * i + 3] },
    reflects_percent: if rng.below(6) == 0 { 0 } else { 50 },
    is_wall: i % 3 < 2,
  })

  Room {
    surfaces: surfaces.filter(it => it.segment.from != it.segment.to),
    source: points[0],
    seat: points[1],
  }
}

test "the tracer finds just the paths that the model does" {
  set_time_limit(120s)
  grid = each(4, 10, 10_000)
  var double_bounces = 0
  for seed in 0..1_000 {
    Room { surfaces, source, seat } = random_room(u64(seed), grid)
    if source == seat { continue }  // A brief can't have that.
    candidates = tracing_model.orders_of(surfaces.size)
    expected = candidates.filter(order => tracing_model.is_heard(surfaces, source, seat, order))
    expect orders(surfaces, source, seat) == expected
    double_bounces += expected.count(order => order.size == 2)
  }

  expect double_bounces >= 20
}

// Each surface is drawn as two halves, which are mostly walls and often reflect differently.
fn in_halves(surfaces: [Surface], seed: u64) -> List<Surface> {
  var rng = random.new(seed)
  var halves = surfaces.flat_map(surface => {
    Segment { from, to } = surface.segment
    middle = point((from.x + to.x) / 2, (from.y + to.y) / 2)
    [from, to].map(end => Surface {
      segment: if rng.below(2) == 0 {
        Segment { from: end, to: middle }
      } else {
        Segment { from: middle, to: end }
      },
      reflects_percent: [0, 50, 50, 90][rng.below(4)],
      is_wall: rng.below(8) > 0,
    })
  })

  rng.shuffle(edit halves)
  halves
}

test "the tracer finds just the paths that the model does, among joints" {
  set_time_limit(120s)
  var at_joints = List<Int>()
  for seed in 0..3_000 {
    Room { surfaces: wholes, source, seat } = random_room(u64(seed), 4)
    if source == seat { continue }
    surfaces = in_halves(wholes.first_items(4), u64(seed))
    candidates = tracing_model.orders_of(surfaces.size)
    expected = candidates.filter(order => tracing_model.is_heard(surfaces, source, seat, order))
    expect orders(surfaces, source, seat) == expected
    for route in routes(surfaces, source, seat) {
      for i, bounce in route.bounces() {
        if bounce.beside is not none { at_joints.push(i) }
      }
    }
  }

  expect at_joints.count(it => it == 0) >= 20 and at_joints.count(it => it == 1) >= 5
}

fn direction(from: (F64, F64), to: (F64, F64)) -> (F64, F64) {
  length = (to.0 - from.0).hypot(to.1 - from.1)
  ((to.0 - from.0) / length, (to.1 - from.1) / length)
}

test "sound leaves a surface at the angle at which it arrived" {
  for seed in 0..3_000 {
    Room { surfaces, source, seat } = random_room(u64(seed), 10_000)
    for route in routes(surfaces, source, seat) {
      spots = [spot_at(source)] + route.bounces().map(it => it.at) + [spot_at(seat)]
      corners = spots.map(it => it.in_centimeters())
      for i, bounce in route.bounces() {
        Segment { from, to } = surfaces[bounce.surface].segment
        face = direction(spot_at(from).in_centimeters(), spot_at(to).in_centimeters())
        arriving = direction(corners[i], corners[i + 1])
        leaving = direction(corners[i + 1], corners[i + 2])
        along = face.0 * (arriving.0 - leaving.0) + face.1 * (arriving.1 - leaving.1)
        across = face.0 * (arriving.1 + leaving.1) - face.1 * (arriving.0 + leaving.0)
        expect along.abs() < 1e-9 and across.abs() < 1e-9
      }
    }
  }
}

// Halls for tests: a small one whose paths can be worked out by hand, and random ones.
import json
import random
import ./brief {
  Brief, Decibels, Evening, Limits, Milliseconds, Name, Performer, Prices, Seat, Wall,
}
import ./geometry { Coordinate, Point, Segment }
import ./layout { Layout, Panel }

pub fn point(x: Coordinate, y: Coordinate) -> Point { Point { x, y } }

pub fn segment(x1: Coordinate, y1: Coordinate, x2: Coordinate, y2: Coordinate) -> Segment {
  Segment { from: point(x1, y1), to: point(x2, y2) }
}

pub fn reflector(x1: Coordinate, y1: Coordinate, x2: Coordinate, y2: Coordinate) -> Panel {
  Panel { kind: :reflector, from: point(x1, y1), to: point(x2, y2) }
}

pub fn absorber(x1: Coordinate, y1: Coordinate, x2: Coordinate, y2: Coordinate) -> Panel {
  Panel { ..reflector(x1, y1, x2, y2), kind: :absorber }
}

pub fn layout_of(panels: [(Name, Panel)]) -> Layout { Layout { panels: Map.of_pairs(panels) } }

// A violin plays along the line y = 5 m, towards two seats and a back wall. The near seat hears an
// echo off that wall, and the far seat hears too little.
pub fn small_brief() -> Brief {
  violin = Performer { name: "violin", at: point(200, 500) }
  Brief {
    title: "The Corridor",
    walls: [Wall { name: "back wall", from: point(3000, 0), to: point(3000, 1000) }],
    seats: [
      Seat { name: "near", at: point(1200, 500) },
      Seat { name: "far", at: point(2600, 500) },
    ],
    program: List.filled(7, Evening { performers: [violin] }),
    budget: 100,
    price_per_meter: Prices { reflector: 10, absorber: 5 },
    moves_per_day: 2,
    limits: Limits { weak_below_db: 65, echo_after_ms: 50, echo_above_db: 50 },
  }
}

// The same hall, with another soloist each night, who stands two meters farther down it.
pub fn touring_brief() -> Brief {
  program = List.filled_by(7, i => Evening {
    performers: [Performer { name: Name("soloist {i + 1}"), at: point(300 + 200 * i, 500) }],
  })

  Brief { ..small_brief(), program }
}

// A flute plays towards two seats, in the corner of two walls.
pub fn studio_brief() -> Brief {
  flute = Performer { name: "flute", at: point(200, 500) }
  Brief {
    title: "The Studio",
    walls: [
      Wall { name: "side", from: point(0, 0), to: point(3000, 0) },
      Wall { name: "back", from: point(3000, 0), to: point(3000, 1000) },
    ],
    seats: [Seat { name: "A1", at: point(1200, 500) }, Seat { name: "B1", at: point(2400, 500) }],
    program: List.filled(7, Evening { performers: [flute] }),
    budget: 300,
    price_per_meter: Prices { reflector: 15, absorber: 10 },
    moves_per_day: 3,
    rehearsals_per_day: 10,
    limits: Limits { weak_below_db: 68, echo_after_ms: 50, echo_above_db: 55 },
  }
}

// The studio, where a horn joins the flute on night 2.
pub fn duet_brief() -> Brief {
  horn = Performer { name: "horn", at: point(400, 800), level_db: 93 }
  var brief = Brief { ..studio_brief(), budget: 120, moves_per_day: 1, rehearsals_per_day: 3 }
  brief.program[1] = Evening { performers: [horn, brief.program[1].performers[0]] }
  brief
}

// Panels that can stand in the studio.
pub const drape: (Text, Panel) = ("drape", absorber(2990, 400, 2990, 700))
pub const sail: (Text, Panel) = ("sail", reflector(1100, 900, 1500, 900))
pub const screen: (Text, Panel) = ("screen", absorber(2300, 50, 2300, 950))

// A line of small absorbers, from t1 on.
pub fn tiles(count: Int) -> List<(Text, Panel)> {
  List.filled_by(count, i => ("t{i + 1}", absorber(100 * i + 100, 1100, 100 * i + 150, 1100)))
}

pub const example_hall: [u8] = embed "../examples/hall.json"

pub fn example_brief() -> Brief { json.parse(example_hall).at("brief").decode<Brief>() }

// A roughly square room with a slanted wall inside, and three panels. Its walls all reflect
// differently, and no two of its evenings are alike.
pub fn random_hall(seed: u64) -> (Brief, Layout) {
  var rng = random.new(seed)
  corners = [(0, 0), (3_000, 0), (3_000, 3_000), (0, 3_000)].map(
    ((x, y)) => point(x + rng.below(300), y + rng.below(300))
  )
  ends = List.filled_by(4, i => (corners[i], corners[(i + 1) % 4]))
    + [(point_inside(edit rng), point_inside(edit rng))]
  brief = Brief {
    ..small_brief(),
    walls: List.filled_by(5, i => Wall {
      name: Name("wall {i}"),
      from: ends[i].0,
      to: ends[i].1,
      reflects_percent: rng.below(101),
    }),
    seats: List.filled_by(3, i => Seat { name: Name("seat {i}"), at: point_inside(edit rng) }),
    program: List.filled_by(7, _ => random_evening(edit rng)),
    limits: Limits {
      weak_below_db: Decibels.units(550 + rng.below(150)),
      echo_after_ms: Milliseconds.units(rng.below(800)),
      echo_above_db: Decibels.units(400 + rng.below(200)),
    },
  }

  panels = List.filled_by(3, i => {
    from = point_inside(edit rng)
    to = point(from.x - 400 + rng.below(800), from.y - 400 + rng.below(800))
    (
      Name("panel {i}"),
      Panel { kind: if rng.below(3) == 0 { :absorber } else { :reflector }, from, to },
    )
  })

  (brief, layout_of(panels))
}

fn random_evening(edit rng: random.Rng) -> Evening {
  performers = List.filled_by(1 + rng.below(3), i => Performer {
    name: Name("performer {i}"),
    at: point_inside(edit rng),
    level_db: Decibels.units(800 + rng.below(200)),
  })

  Evening { performers }
}

fn point_inside(edit rng: random.Rng) -> Point {
  point(400 + rng.below(2_500), 400 + rng.below(2_500))
}

// A rectangular room with up to two walls inside. Everything stands on a coarse grid, so that
// rays often strike the same points, and sounds are often equally loud.
pub fn grid_hall(edit rng: random.Rng) -> Brief {
  corners = [point(0, 0), point(3_200, 0), point(3_200, 3_200), point(0, 3_200)]
  var ends = List.filled_by(4, i => (corners[i], corners[(i + 1) % 4]))
  for _ in 0..rng.below(3) {
    ends.push((point_on_grid(edit rng), point_on_grid(edit rng)))
  }

  performer = Performer { name: "violin", at: point_on_grid(edit rng) }
  Brief {
    ..small_brief(),
    walls: List.filled_by(ends.size, i => Wall {
      name: Name("wall {i}"),
      from: ends[i].0,
      to: ends[i].1,
      reflects_percent: [0, 50, 80, 80, 80, 100][rng.below(6)],
    }),
    seats: List.filled_by(3, i => Seat { name: Name("seat {i}"), at: point_on_grid(edit rng) }),
    program: List.filled(7, Evening { performers: [performer] }),
    limits: Limits {
      weak_below_db: 70,
      echo_after_ms: Milliseconds.units(rng.below(1_200)),
      echo_above_db: 40,
    },
  }
}

fn point_on_grid(edit rng: random.Rng) -> Point {
  point(400 + 400 * rng.below(7), 400 + 400 * rng.below(7))
}

// The same hall, with each wall cut at some of its eighths. The pieces run either way, and are
// listed in any order.
pub fn in_pieces(brief: Brief, edit rng: random.Rng) -> Brief {
  var pieces = List<Wall>()
  for wall in brief.walls {
    var from = wall.from
    for eighths in 1..=8 {
      if eighths < 8 and rng.below(2) == 0 { continue }
      to = point(
        wall.from.x + (wall.to.x - wall.from.x) * eighths / 8,
        wall.from.y + (wall.to.y - wall.from.y) * eighths / 8,
      )

      piece = Wall { ..wall, name: Name("{wall.name}.{eighths}"), from, to }
      pieces.push(if rng.below(2) == 0 { piece } else { Wall { ..piece, from: to, to: from } })
      from = to
    }
  }

  rng.shuffle(edit pieces)
  Brief { ..brief, walls: pieces }
}

// A small hall for tests, whose paths can be worked out by hand.
import ./brief { Brief, Evening, Limits, Name, Performer, Prices, Seat, Wall }
import ./geometry { Coordinate, Point, Segment }
import ./layout { Layout, Panel }

pub fn point(x: Coordinate, y: Coordinate) -> Point { Point { x, y } }

pub fn segment(x1: Coordinate, y1: Coordinate, x2: Coordinate, y2: Coordinate) -> Segment {
  Segment { from: point(x1, y1), to: point(x2, y2) }
}

pub fn reflector(x1: Coordinate, y1: Coordinate, x2: Coordinate, y2: Coordinate) -> Panel {
  Panel { kind: :reflector, from: point(x1, y1), to: point(x2, y2) }
}

pub fn absorber(x1: Coordinate, y1: Coordinate, x2: Coordinate, y2: Coordinate) -> Panel {
  Panel { ..reflector(x1, y1, x2, y2), kind: :absorber }
}

pub fn layout_of(panels: [(Name, Panel)]) -> Layout { Layout { panels: Map.of_pairs(panels) } }

// A violin plays along the line y = 5 m, towards two seats and a back wall. The near seat hears an
// echo off that wall, and the far seat hears too little.
pub fn small_brief() -> Brief {
  violin = Performer { name: "violin", at: point(200, 500) }
  Brief {
    title: "The Corridor",
    walls: [Wall { name: "back wall", from: point(3000, 0), to: point(3000, 1000) }],
    seats: [
      Seat { name: "near", at: point(1200, 500) },
      Seat { name: "far", at: point(2600, 500) },
    ],
    program: List.filled(7, Evening { performers: [violin] }),
    budget: 100,
    price_per_meter: Prices { reflector: 10, absorber: 5 },
    moves_per_day: 2,
    limits: Limits { weak_below_db: 65, echo_after_ms: 50, echo_above_db: 50 },
  }
}

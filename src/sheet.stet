// The sheet that a floor plan is drawn on. One unit is a centimeter, and y runs down the sheet.
import ./brief { Brief }
import ./layout { Layout }

pub data Area { left: Int, top: Int, right: Int, bottom: Int }

pub fn Area.width(self) -> Int { @right - @left }
pub fn Area.height(self) -> Int { @bottom - @top }

pub fn Area.overlaps(self, other: Area) -> Bool {
  @left < other.right and other.left < @right and @top < other.bottom and other.top < @bottom
}

// `floor` is the part of the floor that's shown, and `edges` is the whole picture. Marks and text
// are measured in dots, and `dot` is the usual size of one, which grows with the hall.
pub data Sheet { floor: Area, edges: Area, dot: Int }

// In dots. There's room for the heading above the floor, and for the legend below it.
const side_margin = 10
const top_margin = 16
const bottom_margin = 14
const legend_width = 145

pub fn sheet_for(brief: Brief, layout: Layout) -> Sheet {
  floor = floor_around(brief, layout)
  meters = max(floor.width(), floor.height()) / 100
  dot = max(meters, 8) / 2
  edges = Area {
    left: floor.left - side_margin * dot,
    top: floor.top - top_margin * dot,
    right: max(floor.right, floor.left + legend_width * dot) + side_margin * dot,
    bottom: floor.bottom + bottom_margin * dot,
  }

  Sheet { floor, edges, dot }
}

pub fn Sheet.width_between_margins(self) -> Int { @edges.width() - 2 * side_margin * @dot }

fn floor_around(brief: Brief, layout: Layout) -> Area {
  segments = brief.walls.map(it => it.segment()) + layout.panels.map((_, it) => it.segment())
  people =
    brief.seats.map(it => it.at) + brief.program.flat_map(it => it.performers.map(one => one.at))
  points = people + segments.flat_map(it => [it.from, it.to])
  (left, right) = whole_meters_around(points.map(it => it.x))
  (top, bottom) = whole_meters_around(points.map(it => it.y))
  Area { left, top, right, bottom }
}

fn whole_meters_around(coordinates: [Int]) -> (Int, Int) {
  (some(low), some(high)) = (coordinates.min(), coordinates.max()) else panic("a hall has seats")
  (low / 100 * 100, high.round_up(100))
}

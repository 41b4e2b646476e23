// How late and how loud a performer is at a seat, by each path that the tracer finds.
import json { Json }
import ./brief { Brief, Decibels, Milliseconds, Name, Performer, Seat, Wall }
import ./geometry { Point }
import ./layout { Layout, Panel }
import ./rays { Spot, spot_at }
import ./tracing { Route, Surface }

const centimeters_per_millisecond = 34.3

pub type Centimeters = Decimal(1)
pub type Kind = performer | wall | reflector | absorber | seat

// A wall or a panel.
pub data Part is Json { kind: Kind, name: Name }

// Where a path starts, bounces or ends.
pub data Stop is Json { kind: Kind, name: Name, x: Centimeters, y: Centimeters }

// The delay counts from the first sound to reach the seat from the same performer.
pub data Arrival is Json { delay_ms: Milliseconds, level_db: Decibels, path: List<Stop> }

// `blocked_by` is something that stands in the straight line from the performer to the seat.
pub data Hearing { arrivals: List<Arrival>, straight_line: List<Stop>, blocked_by: Part? }

// A hall's walls and one player's panels. Each part is at the same position as its surface.
pub type Room { parts: List<Part> = [], surfaces: List<Surface> = [] }

pub fn Room.new(brief: Brief, layout: Layout) -> Room {
  spec walls = brief.walls
  spec panels = layout.by_name()
  claim result.parts.size == result.surfaces.size == walls.size + panels.size
  claim every i, wall in walls { result.has_wall(i, wall) }
  claim every i, panel in panels { result.has_panel(walls.size + i, panel.key, panel.value) }

  var room = Room {}
  for wall in brief.walls {
    room.parts.push(Part { kind: :wall, name: wall.name })
    room.surfaces.push(Surface {
      segment: wall.segment(),
      reflects_percent: wall.reflects_percent,
      is_wall: true,
    })
  }

  // Where a complaint could name either of two panels, it names the first. So their order mustn't
  // depend on how they were put up, or a rehearsal could differ from its concert.
  for entry in layout.by_name() {
    (name, panel) = (entry.key, entry.value)
    kind: Kind = match panel.kind {
      :reflector => :reflector
      :absorber => :absorber
    }

    room.parts.push(Part { kind, name })
    room.surfaces.push(Surface {
      segment: panel.segment(),
      reflects_percent: panel.kind.reflects_percent,
      is_wall: false,
    })
  }

  room
}

pub fn Room.hear(self, performer: Performer, seat: Seat) -> Hearing {
  // Each route brings one sound, whose path names all that it bounced off.
  spec found = tracing.routes(@surfaces, performer.at, seat.at)
  claim result.arrivals.size == found.size
  claim every i, route in found { @is_path_of(result.arrivals[i].path, route, performer, seat) }
  claim @is_path_of(result.straight_line, :direct, performer, seat)
  claim match tracing.direct_obstacle(@surfaces, performer.at, seat.at) {
    some(index) => result.blocked_by == @parts[index]
    none => result.blocked_by is none
  }

  routes = tracing.routes(@surfaces, performer.at, seat.at)
  lengths = routes.map(route => length_of(route, performer.at, seat.at))
  var arrivals = List<Arrival>()
  if lengths.min() is some(shortest) {
    for i, route in routes {
      // Sound spreads as the square of the distance, which is in meters here.
      energy = @share_reflected(route) / (lengths[i] / 100.0).powi(2)
      arrivals.push(Arrival {
        delay_ms: rounded((lengths[i] - shortest) / centimeters_per_millisecond),
        level_db: performer.level_db + to_decibels(energy),
        path: @path_of(route, performer, seat),
      })
    }
  }

  obstacle = tracing.direct_obstacle(@surfaces, performer.at, seat.at)
  Hearing {
    arrivals,
    straight_line: @path_of(:direct, performer, seat),
    blocked_by: obstacle.map(index => copy @parts[index]),
  }
}

// The level of these sounds together.
pub fn combined_level(arrivals: [Arrival]) -> Decibels {
  require not arrivals.is_empty()

  to_decibels(arrivals.sum(it => F64(10).pow(F64(it.level_db) / 10.0)))
}

fn Room.share_reflected(self, route: Route) -> F64 {
  var share = 1.0
  for bounce in route.bounces() {
    share *= F64(@surfaces[bounce.surface].reflects_percent) / 100.0
  }

  share
}

fn length_of(route: Route, source: Point, seat: Point) -> F64 {
  spots = [spot_at(source)] + route.bounces().map(it => it.at) + [spot_at(seat)]
  corners = spots.map(it => it.in_centimeters())
  var length = 0.0
  for i in 1..corners.size {
    length += (corners[i].0 - corners[i - 1].0).hypot(corners[i].1 - corners[i - 1].1)
  }

  length
}

fn Room.path_of(self, route: Route, performer: Performer, seat: Seat) -> List<Stop> {
  bounces = route.bounces().map(bounce => {
    part = @parts[bounce.surface]
    stop_at(bounce.at, part.kind, part.name)
  })

  [stop_at(spot_at(performer.at), :performer, performer.name)]
    + bounces
    + [stop_at(spot_at(seat.at), :seat, seat.name)]
}

fn stop_at(spot: Spot, kind: Kind, name: Name) -> Stop {
  (x, y) = spot.in_centimeters()
  Stop { kind, name, x: rounded(x), y: rounded(y) }
}

fn to_decibels(energy: F64) -> Decibels { rounded(10.0 * energy.log10()) }

fn rounded<D: Decimal>(number: F64) -> D {
  D.from_float(number, :half_up) else panic("no path is endless, or has no length or strength")
}

spec fn Room.has_wall(self, index: Int, wall: Wall) -> Bool {
  @parts.get(index) == (Part { kind: :wall, name: wall.name })
    and @surfaces.get(index) is some(Surface { segment, reflects_percent, is_wall: true })
    and segment.from == wall.from
    and segment.to == wall.to
    and reflects_percent == wall.reflects_percent
}

spec fn Room.has_panel(self, index: Int, name: Name, panel: Panel) -> Bool {
  @parts.get(index)
      == (Part { kind: if panel.kind is :absorber { :absorber } else { :reflector }, name })
    and @surfaces.get(index) is some(Surface { segment, reflects_percent, is_wall: false })
    and segment.from == panel.from
    and segment.to == panel.to
    and reflects_percent == if panel.kind is :absorber { 0 } else { 95 }
}

spec fn Room.is_path_of(
  self,
  path: [Stop],
  route: Route,
  performer: Performer,
  seat: Seat,
) -> Bool {
  bounces = route.bounces()
  path.size == bounces.size + 2
    and path[0].part() == (Part { kind: :performer, name: performer.name })
    and path[path.size - 1].part() == (Part { kind: :seat, name: seat.name })
    and every i, bounce in bounces { @parts.get(bounce.surface) == path[i + 1].part() }
}

spec fn Stop.part(self) -> Part { Part { kind: @kind, name: @name } }

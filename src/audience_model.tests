// A slow audience, written from NOTES.md. It finds its paths with the model tracer, and calls none
// of the real code. Where the notes leave a choice, it takes the first wall or panel that will do.
import ./audience { Complaint, Echo, Heard, Report, SeatReport, Silence, Weak }
import ./brief { Brief, Decibels, Milliseconds, Performer, Seat }
import ./geometry { Segment }
import ./layout { Layout }
import ./sound { Part, Stop }
import ./tracing { Surface }
import ./tracing_model
import ./week { Night }

pub fn report(brief: Brief, layout: Layout, night: Night) -> Report {
  var seats = List<SeatReport>()
  for seat in brief.seats {
    var complaints = List<Complaint>()
    for performer in brief.program[night - 1].performers {
      complaints.extend(complaints_about(performer, seat, brief, layout))
    }

    seats.push(SeatReport { seat: seat.name, complaints })
  }

  Report { seats }
}

pub fn heard_at(seat: Seat, brief: Brief, layout: Layout, night: Night) -> List<Heard> {
  brief.program[night - 1].performers.map(performer => {
    sounds = sounds_of(performer, seat, solids_in(brief, layout))
    shortest = sounds.map(it => it.meters).min()
      else return Heard { performer: performer.name, early_db: none, sounds: [] }
    listed = sounds.map(it => {
      delay_ms = delay_of(it, shortest)
      kind: audience.SoundKind = match (
        delay_ms > brief.limits.echo_after_ms,
        it.level_db > brief.limits.echo_above_db,
      ) {
        (false, _) => :early
        (true, true) => :echo
        (true, false) => :late
      }

      audience.Sound { delay_ms, level_db: it.level_db, path: it.path, kind }
    })

    early = sounds.filter(it => delay_of(it, shortest) <= brief.limits.echo_after_ms)
    Heard {
      performer: performer.name,
      early_db: level_of(early),
      sounds: listed.sorted_by(it => -it.level_db).sorted_by(it => it.delay_ms),
    }
  })
}

data Solid { part: Part, surface: Surface }

fn solids_in(brief: Brief, layout: Layout) -> List<Solid> {
  walls = brief.walls.map(wall => Solid {
    part: Part { kind: :wall, name: wall.name },
    surface: Surface {
      segment: Segment { from: wall.from, to: wall.to },
      reflects_percent: wall.reflects_percent,
      is_wall: true,
    },
  })

  panels = layout.panels.map((name, panel) => Solid {
    part: Part { kind: if panel.kind is :reflector { :reflector } else { :absorber }, name },
    surface: Surface {
      segment: Segment { from: panel.from, to: panel.to },
      reflects_percent: if panel.kind is :reflector { 95 } else { 0 },
      is_wall: false,
    },
  })

  walls + panels.sorted_by(it => it.part.name[..])
}

data Sound { meters: F64, level_db: Decibels, path: List<Stop> }

fn sounds_of(performer: Performer, seat: Seat, solids: [Solid]) -> List<Sound> {
  surfaces = solids.map(it => it.surface)
  var sounds = List<Sound>()
  for order in tracing_model.orders_of(solids.size) {
    corners = tracing_model.path(surfaces, performer.at, seat.at, order) else continue
    var meters = 0.0, loss_db = 0.0
    for i in 0..=order.size {
      (x, y) = (corners[i + 1].0 - corners[i].0, corners[i + 1].1 - corners[i].1)
      meters += (x * x + y * y).sqrt() / 100.0
    }

    for index in order {
      loss_db += 20.0 - 10.0 * F64(surfaces[index].reflects_percent).log10()
    }

    level_db: Decibels = to_a_tenth(F64(performer.level_db) - 20.0 * meters.log10() - loss_db)
    path = path_through(corners, performer, order.map(index => solids[index].part), seat)
    sounds.push(Sound { meters, level_db, path })
  }

  sounds
}

fn path_through(corners: [(F64, F64)], from: Performer, bounces: [Part], to: Seat) -> List<Stop> {
  parts =
    [Part { kind: :performer, name: from.name }] + bounces + [Part { kind: :seat, name: to.name }]
  List.filled_by(parts.size, i => Stop {
    kind: parts[i].kind,
    name: parts[i].name,
    x: to_a_tenth(corners[i].0),
    y: to_a_tenth(corners[i].1),
  })
}

fn complaints_about(
  performer: Performer,
  seat: Seat,
  brief: Brief,
  layout: Layout,
) -> List<Complaint> {
  (solids, limits) = (solids_in(brief, layout), brief.limits)
  sounds = sounds_of(performer, seat, solids)
  obstacles =
    solids.filter(it => not tracing_model.is_heard([it.surface], performer.at, seat.at, []))
  blocked_by = obstacles.first().map(it => copy it.part)
  shortest = sounds.map(it => it.meters).min() else {
    ends = [performer.at, seat.at].map(it => (F64(it.x), F64(it.y)))
    return [:silence(Silence { blocked_by, path: path_through(ends, performer, [], seat) })]
  }

  var complaints = List<Complaint>()
  early = sounds.filter(it => delay_of(it, shortest) <= limits.echo_after_ms)
  level_db = level_of(early)
  if level_db < limits.weak_below_db {
    complaints.push(:weak(Weak { level_db, blocked_by, path: loudest_of(early).path }))
  }

  late = sounds.filter(it => delay_of(it, shortest) > limits.echo_after_ms)
  count = late.count(it => it.level_db > limits.echo_above_db)
  if count > 0 {
    echo = loudest_of(late.sorted_by(it => delay_of(it, shortest)))
    delay_ms = delay_of(echo, shortest)
    complaints.push(:echo(Echo { delay_ms, level_db: echo.level_db, count, path: echo.path }))
  }

  complaints
}

fn level_of(sounds: [Sound]) -> Decibels {
  to_a_tenth(10.0 * sounds.sum(it => F64(10).pow(F64(it.level_db) / 10.0)).log10())
}

fn loudest_of(sounds: [Sound]) -> Sound {
  sounds.first_where(one => sounds.all(other => other.level_db <= one.level_db))
    else panic("there's a sound")
}

fn delay_of(sound: Sound, shortest: F64) -> Milliseconds {
  to_a_tenth((sound.meters - shortest) / 343.0 * 1_000.0)
}

fn to_a_tenth<D: Decimal>(number: F64) -> D {
  D.units((number * 10.0).round().to_int() else panic("it's finite"))
}

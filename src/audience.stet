// Judges what each seat hears by the mentor's limits.
import json { Json }
import ./brief { Brief, Decibels, Limits, Milliseconds, Name, Seat }
import ./layout { Layout }
import ./sound { Arrival, Hearing, Part, Room, Stop }
import ./week { Night }

// A complaint's path runs from the performer that it's about to the seat.
pub type Complaint = silence(Silence) | weak(Weak) | echo(Echo)
pub Complaint is Json { tag = :member("problem") }

// No path reaches the seat. This one is the straight line that was blocked.
pub data Silence { blocked_by: Part?, path: List<Stop> }

// The level is that of all the early sound, and the path is the one that brought the most.
pub data Weak { level_db: Decibels, blocked_by: Part?, path: List<Stop> }

// The loudest of `count` echoes, or the earliest of those that are equally loud.
pub data Echo { delay_ms: Milliseconds, level_db: Decibels, count: Size, path: List<Stop> }

pub fn Complaint.path(self) -> List<Stop> {
  match self {
    :silence(silence) => silence.path
    :weak(weak) => weak.path
    :echo(echo) => echo.path
  }
}

pub data SeatReport is Json { seat: Name, complaints: List<Complaint> }
pub data Report { seats: List<SeatReport> }

// A seat is contented if it has no complaint about any performer.
pub data Score is Json { contented_seats: Size, complaints: Size }

pub fn Report.score(self) -> Score {
  Score {
    contented_seats: @seats.count(it => it.complaints.is_empty()),
    complaints: @seats.sum(it => it.complaints.size),
  }
}

pub fn listen(brief: Brief, layout: Layout, night: Night) -> Report {
  // Each seat is judged, on all of that night's performers and no others.
  claim result.seats.size == brief.seats.size
  claim every i, seat in brief.seats {
    result.seats[i].seat == seat.name
      and result.seats[i].complaints == brief.program[night - 1].performers.flat_map(performer => {
        complaints(Room(brief, layout).hear(performer, seat), brief.limits)
      })
  }

  room = Room(brief, layout)
  performers = brief.program[night - 1].performers
  seats = brief.seats.map(seat => SeatReport {
    seat: seat.name,
    complaints: performers.flat_map(it => complaints(room.hear(it, seat), brief.limits)),
  })

  Report { seats }
}

fn complaints(hearing: Hearing, limits: Limits) -> List<Complaint> {
  claim result.any(it => it is :echo(_)) == hearing.arrivals.any(it => is_echo(it, limits))
  claim every complaint in result {
    if complaint is :echo(echo) {
      is_loudest_echo(echo, hearing.arrivals, limits)
        and echo.count == hearing.arrivals.count(it => is_echo(it, limits))
    }
  }

  spec early = hearing.arrivals.filter(it => it.delay_ms <= limits.echo_after_ms)
  claim if not early.is_empty() {
    result.any(it => it is :weak(_)) == (sound.combined_level(early) < limits.weak_below_db)
  }

  // A complaint of weak sound shows the level, the loudest early path and what's in the way.
  claim every complaint in result {
    if complaint is :weak(weak) {
      weak.level_db < limits.weak_below_db
        and weak.level_db == sound.combined_level(early)
        and weak.blocked_by == hearing.blocked_by
        and early.any(
          it => it.path == weak.path and early.all(other => other.level_db <= it.level_db)
        )
    }
  }

  // Cutting a seat off from all sound doesn't make it contented.
  claim result.any(it => it is :silence(_)) == hearing.arrivals.is_empty()
  claim every complaint in result {
    if complaint is :silence(silence) {
      silence.blocked_by == hearing.blocked_by and silence.path == hearing.straight_line
    }
  }

  // No complaint is made twice.
  claim result.size <= 1 or result is [:weak(_), :echo(_)]

  if hearing.arrivals.is_empty() {
    return [:silence(Silence { blocked_by: hearing.blocked_by, path: hearing.straight_line })]
  }

  var found = List<Complaint>()
  if weakness(hearing, limits) is some(weak) { found.push(:weak(weak)) }
  if loudest_echo(hearing.arrivals, limits) is some(echo) { found.push(:echo(echo)) }
  found
}

// Late sound doesn't make up for weak sound, or an echo would count as a cure.
fn weakness(hearing: Hearing, limits: Limits) -> Weak? {
  early = early_arrivals(hearing, limits)
  loudest = early.max_by(it => it.level_db) else panic("the first sound has no delay")
  level_db = sound.combined_level(early)
  if level_db >= limits.weak_below_db { return none }
  Weak { level_db, blocked_by: hearing.blocked_by, path: loudest.path }
}

fn loudest_echo(arrivals: [Arrival], limits: Limits) -> Echo? {
  echoes = arrivals.filter(it => kind_of(it, limits) is :echo)
  Arrival { delay_ms, level_db, path } = try echoes.min_by(it => (-it.level_db, it.delay_ms))
  Echo { delay_ms, level_db, count: echoes.size, path }
}

pub type SoundKind = early | echo | late

pub data Sound { delay_ms: Milliseconds, level_db: Decibels, path: List<Stop>, kind: SoundKind }

// All that reaches a seat from one performer. `early_db` is none if nothing does.
pub data Heard { performer: Name, early_db: Decibels?, sounds: List<Sound> }
pub Heard is Json { writes_null = true }

pub fn heard_at(seat: Seat, brief: Brief, layout: Layout, night: Night) -> List<Heard> {
  // It's made from the same sounds as the complaints in `listen` are.
  claim result == brief.program[night - 1].performers.map(performer => {
    heard_from(performer.name, Room(brief, layout).hear(performer, seat), brief.limits)
  })

  room = Room(brief, layout)
  performers = brief.program[night - 1].performers
  performers.map(it => heard_from(it.name, room.hear(it, seat), brief.limits))
}

fn heard_from(performer: Name, hearing: Hearing, limits: Limits) -> Heard {
  claim result.performer == performer and result.sounds.size == hearing.arrivals.size
  claim every arrival in hearing.arrivals { result.sounds.any(it => it.is_of(arrival, limits)) }

  claim every it in result.sounds { hearing.arrivals.any(arrival => it.is_of(arrival, limits)) }
  claim every i in 1..result.sounds.size {
    result.sounds[i - 1].delay_ms < result.sounds[i].delay_ms
      or (result.sounds[i - 1].delay_ms == result.sounds[i].delay_ms
        and result.sounds[i - 1].level_db >= result.sounds[i].level_db)
  }

  claim result.sounds.count(it => it.kind is :echo)
    == hearing.arrivals.count(it => is_echo(it, limits))
  spec judged = hearing.arrivals.filter(it => it.delay_ms <= limits.echo_after_ms)
  claim if judged.is_empty() {
    result.early_db is none
  } else {
    result.early_db == sound.combined_level(judged)
  }

  early = early_arrivals(hearing, limits)
  sounds = hearing.arrivals.map(it => Sound {
    delay_ms: it.delay_ms,
    level_db: it.level_db,
    path: it.path,
    kind: kind_of(it, limits),
  })

  Heard {
    performer,
    early_db: if early.is_empty() { none } else { sound.combined_level(early) },
    sounds: sounds.sorted_by(it => (it.delay_ms, -it.level_db)),
  }
}

fn early_arrivals(hearing: Hearing, limits: Limits) -> List<Arrival> {
  hearing.arrivals.filter(it => kind_of(it, limits) is :early)
}

fn kind_of(arrival: Arrival, limits: Limits) -> SoundKind {
  if arrival.delay_ms <= limits.echo_after_ms { return :early }
  if arrival.level_db > limits.echo_above_db { :echo } else { :late }
}

spec fn is_echo(arrival: Arrival, limits: Limits) -> Bool {
  limits.echo_after_ms < arrival.delay_ms and limits.echo_above_db < arrival.level_db
}

// This leaves just one delay and level, whatever order the sounds are listed in.
spec fn is_loudest_echo(echo: Echo, arrivals: [Arrival], limits: Limits) -> Bool {
  arrivals.any(it => {
    is_echo(it, limits)
      and it.delay_ms == echo.delay_ms
      and it.level_db == echo.level_db
      and it.path == echo.path
  })
    and arrivals.all(it => {
      not is_echo(it, limits)
        or it.level_db < echo.level_db
        or (it.level_db == echo.level_db and it.delay_ms >= echo.delay_ms)
    })
}

spec fn Sound.is_of(self, arrival: Arrival, limits: Limits) -> Bool {
  @delay_ms == arrival.delay_ms
    and @level_db == arrival.level_db
    and @path == arrival.path
    and (@kind is :early) == (arrival.delay_ms <= limits.echo_after_ms)
    and (@kind is :echo) == is_echo(arrival, limits)
}

// Going only by what a player is shown, each complaint is borne out by `heard`, and `heard` has no
// fault that brought no complaint. Nothing calls this.
pub fn heard_agrees(performer: Name, hearing: Hearing, limits: Limits) -> ProofOnly<Bool> {
  claim result

  (heard, made) = (heard_from(performer, hearing, limits), complaints(hearing, limits))
  proof_only(heard.agrees_with(made, limits))
}

spec fn Heard.agrees_with(self, made: [Complaint], limits: Limits) -> Bool {
  made.any(it => it is :silence(_)) == @sounds.is_empty()
    and made.any(it => it is :weak(_))
      == (@early_db is some(level) and level < limits.weak_below_db)
    and made.any(it => it is :echo(_)) == @sounds.any(it => it.kind is :echo)
    and every complaint in made { @bears_out(complaint) }
}

spec fn Heard.bears_out(self, complaint: Complaint) -> Bool {
  match complaint {
    :silence(_) => @early_db is none
    :weak(weak) =>
      @early_db == weak.level_db and @sounds.any(it => it.kind is :early and it.path == weak.path)
    :echo(echo) => echo.count == @sounds.count(it => it.kind is :echo) and @sounds.any(it => {
      it.kind is :echo
        and it.delay_ms == echo.delay_ms
        and it.level_db == echo.level_db
        and it.path == echo.path
    })
  }
}

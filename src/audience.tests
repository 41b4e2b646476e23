import random
import ./audience_model
import ./brief { Evening, Level, Percent, Performer, Seat, Wall }
import ./layout { Panel }
import ./samples {
  grid_hall, in_pieces, absorber, layout_of, point, random_hall, reflector, segment, small_brief,
}
import ./geometry { Point, Segment }

// Each complaint, as its problem and its path.
fn heard(panels: [(Name, Panel)], brief: Brief = small_brief(), night: Night = 1) -> List<Text> {
  listen(brief, layout_of(panels), night).seats.flat_map(it => it.complaints).map(complaint => {
    problem = match complaint {
      :silence(_) => "silence"
      :weak(_) => "weak"
      :echo(_) => "echo"
    }

    "{problem}: {complaint.path().map(stop => stop.name).join(" > ")}"
  })
}

fn with_limits(change: fn(edit Limits)) -> Brief {
  var brief = small_brief()
  change(edit brief.limits)
  brief
}

const echo_at_near = "echo: violin > back wall > near"
const weak_at_far = "weak: violin > far"

test "the bare hall has an echo at the front, and is weak at the back" {
  expect heard([]) == [echo_at_near, weak_at_far]
}

test "an absorber stops the echo, and a reflector brings more sound" {
  (curtain, shell) = (absorber(2900, 450, 2900, 550), reflector(100, 450, 100, 550))
  expect heard([("curtain", curtain)]) == [weak_at_far]

  // Alone, the shell also throws the wall's echo back down the hall: 82 m, at 50.5 dB.
  expect heard([("shell", shell)]) == [echo_at_near, "echo: violin > back wall > shell > far"]
  expect heard([("curtain", curtain), ("shell", shell)]).is_empty()
}

// The echo comes 105.0 ms late at 55.8 dB.
test "an echo is both later and stronger than the limits" {
  expect heard([], with_limits(it => it.echo_after_ms = 104.9)).has(echo_at_near)
  expect not heard([], with_limits(it => it.echo_after_ms = 105)).has(echo_at_near)
  expect heard([], with_limits(it => it.echo_above_db = 55.7)).has(echo_at_near)
  expect not heard([], with_limits(it => it.echo_above_db = 55.8)).has(echo_at_near)
}

// The far seat gets 62.4 dB directly, and 58.9 dB off the wall 23.3 ms later, or 64.0 dB in all.
test "only early sound counts against weakness" {
  var brief = with_limits(it => it.weak_below_db = 64.1)
  expect heard([], brief).has(weak_at_far)
  brief.limits.weak_below_db = 64
  brief.limits.echo_after_ms = 23.3
  expect not heard([], brief).has(weak_at_far)
  brief.limits.echo_after_ms = 23.2
  expect heard([], brief) == [echo_at_near, weak_at_far, "echo: violin > back wall > far"]
}

test "a seat that's walled off complains of silence, and says what's in the way" {
  far = listen(small_brief(), layout_of([("screen", absorber(2000, 0, 2000, 1000))]), 1).seats[1]
  expect far.complaints is [:silence(silence)] and silence.blocked_by?.name == "screen"
  expect far.complaints[0].path().map(it => it.name) == ["violin", "far"]
}

test "a seat names the loudest of its echoes" {
  near = listen(small_brief(), layout_of([("shell", reflector(100, 450, 100, 550))]), 1).seats[0]
  expect near.complaints is [:echo(echo)] and echo.count == 3 and echo.level_db == 55.8
}

// The three echoes are at 55.8, 55.2 and 52.2 dB, after 46, 48 and 68 m.
test "an echo's count leaves out late sounds that aren't over the strength limit" {
  (limit, count): (Level, Size) = each((52.1, 3), (52.2, 2), (55.2, 1))
  brief = with_limits(it => it.echo_above_db = limit)
  near = listen(brief, layout_of([("shell", reflector(100, 450, 100, 550))]), 1).seats[0]
  expect near.complaints is [:echo(echo)] and echo.count == count
}

test "a complaint of weak sound says what blocks the straight line, if anything does" {
  expect listen(small_brief(), Layout {}, 1).seats[1].complaints is [:weak(clear)]
    and clear.blocked_by is none

  (screen, side) = (absorber(2000, 490, 2000, 510), reflector(1300, 100, 1500, 100))
  far = listen(small_brief(), layout_of([("side", side), ("screen", screen)]), 1).seats[1]
  expect far.complaints is [:weak(weak)]
    and weak.blocked_by == Part { kind: :absorber, name: "screen" }
  expect far.complaints[0].path().map(it => it.name) == ["violin", "side", "far"]
}

// Both screens block the straight line, and the two sides bring equally loud sounds.
test "the order in which panels were put up doesn't change which of them a seat names" {
  var panels: List<(Name, Panel)> = [
    ("screen a", absorber(2100, 490, 2100, 510)),
    ("screen b", absorber(2000, 490, 2000, 510)),
    ("side a", reflector(1300, 900, 1500, 900)),
    ("side b", reflector(1300, 100, 1500, 100)),
  ]

  if each(false, true) { panels.reverse() }
  far = listen(with_limits(it => it.weak_below_db = 70), layout_of(panels), 1).seats[1]
  expect far.complaints is [:weak(weak)] and weak.blocked_by?.name == "screen a"
  expect far.complaints[0].path().map(it => it.name) == ["violin", "side a", "far"]
}

test "each of that evening's performers is judged alone" {
  var brief = small_brief()
  brief.program[2].performers.push(Performer { name: "flute", at: point(2500, 500), level_db: 60 })
  expect heard([], brief, 2) == [echo_at_near, weak_at_far]
  expect heard([], brief, 3)
    == [echo_at_near, "weak: flute > near", weak_at_far, "weak: flute > far"]
}

test "in any hall, each seat makes just the complaints that the model does" {
  set_time_limit(120s)
  var all = List<Complaint>()
  for seed in 0..400 {
    (brief, layout) = random_hall(u64(seed))
    night: Night = seed % 7 + 1
    report = listen(brief, layout, night)
    expect report == audience_model.report(brief, layout, night)
    all.extend(report.seats.flat_map(it => it.complaints))
  }

  // The halls are varied enough to bring each kind of complaint.
  expect all.count(it => it is :silence(_)) >= 20
  expect all.count(it => it is :weak(weak) and weak.blocked_by is not none) >= 20
  expect all.count(it => it is :weak(weak) and weak.blocked_by is none) >= 20
  expect all.count(it => it is :echo(echo) and echo.count > 1 and echo.path.size == 4) >= 5
}

test "in any hall, each seat hears just the sounds that it does in the model" {
  set_time_limit(120s)
  for seed in 0..200 {
    (brief, layout) = random_hall(u64(seed))
    night: Night = seed % 7 + 1
    for seat in brief.seats {
      expect heard_at(seat, brief, layout, night)
        == audience_model.heard_at(seat, brief, layout, night)
    }
  }
}

// The two side walls are equally far from the line between the violin and the seat.
test "of sounds that arrive together, the louder is listed first" {
  walls = [wall("soft", segment(0, 0, 2000, 0), 40), wall("hard", segment(0, 1000, 2000, 1000))]
  brief = Brief { ..small_brief(), walls }
  sounds = heard_at(brief.seats[0], brief, Layout {}, 1)[0].sounds
  expect sounds[..3].map(it => "{it.path[1].name} {it.delay_ms}")
    == ["near 0.0", "hard 12.1", "soft 12.1"]
}

test "a sound that equals a limit isn't an echo" {
  (limits, kind): (Limits, SoundKind) = each(
    (Limits { weak_below_db: 0, echo_after_ms: 105, echo_above_db: 55.7 }, :early),
    (Limits { weak_below_db: 0, echo_after_ms: 104.9, echo_above_db: 55.7 }, :echo),
    (Limits { weak_below_db: 0, echo_after_ms: 104.9, echo_above_db: 55.8 }, :late),
  )

  brief = Brief { ..small_brief(), limits }
  expect heard_at(brief.seats[0], brief, Layout {}, 1)[0].sounds[1].kind == kind
}

fn wall(name: Name, segment: Segment, reflects_percent: Percent = 80) -> Wall {
  Wall { name, from: segment.from, to: segment.to, reflects_percent }
}

const north = wall("north", segment(3000, 0, 3000, 500))
const south = wall("south", segment(3000, 500, 3000, 1000))

// What one seat says of one performer among these walls.
fn said_among(
  walls: List<Wall>,
  performer: Point = point(200, 500),
  seat: Point = point(1200, 500),
) -> List<Text> {
  brief = Brief {
    ..small_brief(),
    walls,
    seats: [Seat { name: "seat", at: seat }],
    program: List.filled(7, Evening { performers: [Performer { name: "violin", at: performer }] }),
    limits: Limits { weak_below_db: 60, echo_after_ms: 50, echo_above_db: 50 },
  }

  listen(brief, Layout {}, 1).seats[0].complaints.map(complaint => match complaint {
    :silence(_) => "silence"
    :weak(_) => "weak"
    :echo(Echo { delay_ms, level_db, count, path }) => {
      bounces = path[1..path.size - 1].map(it => "{it.name} at {it.x}, {it.y}").join(" and ")
      "{count} of {delay_ms} ms, {level_db} dB, off {bounces}"
    }
  })
}

test "the joint of two walls in a line reflects once, off the one that's listed first" {
  expect said_among([north, south]) == ["1 of 105.0 ms, 55.8 dB, off north at 3000.0, 500.0"]
  expect said_among([south, north]) == ["1 of 105.0 ms, 55.8 dB, off south at 3000.0, 500.0"]
}

test "a joint reflects off the harder of its walls" {
  walls: List<Wall> = [
    Wall { ..north, reflects_percent: each(40, 0) },
    Wall { ..south, reflects_percent: 90 },
  ]
  expect said_among(walls) == ["1 of 105.0 ms, 56.3 dB, off south at 3000.0, 500.0"]
}

test "a free end, a corner and a joint that a third wall touches reflect nothing" {
  expect said_among([north]).is_empty()
  expect said_among([north, wall("bent", segment(3000, 500, 3001, 1000))]).is_empty()
  expect said_among([north, wall("apart", segment(3000, 501, 3000, 1000))]).is_empty()
  expect said_among([north, south, wall("third", segment(3000, 500, 3500, 500))]).is_empty()
}

test "no sound passes through a joint" {
  expect said_among([north, south], seat: point(3200, 500)) == ["silence"]
}

test "both bounces of a path may be at joints" {
  (west, east) = (wall("west", segment(0, 0, 1000, 0)), wall("east", segment(1000, 0, 3000, 0)))
  expect said_among([north, south, west, east], point(200, 200), point(1000, 1000))
    == ["2 of 108.9 ms, 55.3 dB, off south at 3000.0, 666.7"]
}

// By the soft wall it's 40 m, and by the hard one 46 m.
test "of two equally loud echoes, a seat names the earlier, whichever wall is listed first" {
  (soft, hard) =
    (wall("soft", segment(500, 0, 500, 1000), 61), wall("hard", segment(4800, 0, 4800, 1000)))
  for walls in [[soft, hard], [hard, soft]] {
    expect said_among(copy walls[..], point(2000, 500), point(3000, 500))
      == ["2 of 87.5 ms, 55.8 dB, off soft at 500.0, 500.0"]
  }
}

test "among joints too, each seat makes just the complaints that the model does" {
  set_time_limit(120s)
  for seed in 0..30 {
    var rng = random.new(u64(seed))
    var brief = in_pieces(grid_hall(edit rng), edit rng)
    if brief.flaw() is not none { continue }
    for edit piece in brief.walls { piece.reflects_percent = [0, 50, 80, 80][rng.below(4)] }
    expect listen(brief, Layout {}, 1) == audience_model.report(brief, Layout {}, 1)
  }
}

// Each seat's complaints, without the names of the walls that they blame.
fn numbers_in(brief: Brief) -> List<List<Text>> {
  listen(brief, Layout {}, 1).seats.map(seat => {
    seat.complaints.map(complaint => match complaint {
      :silence(_) => "silence"
      :weak(weak) => "weak at {weak.level_db} dB"
      :echo(echo) => "{echo.count} of {echo.delay_ms} ms, {echo.level_db} dB"
    })
  })
}

test "cutting walls into pieces that reflect alike changes no delay, level, count or score" {
  set_time_limit(120s)
  var playable = 0
  for seed in 0..2_000 {
    var rng = random.new(u64(seed))
    whole = grid_hall(edit rng)
    if whole.flaw() is not none { continue }
    cut = in_pieces(whole, edit rng)
    expect cut.flaw() is none
    expect numbers_in(cut) == numbers_in(whole)
    playable += 1
  }

  expect playable >= 1_000
}

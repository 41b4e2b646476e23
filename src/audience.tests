import ./audience_model
import ./brief { Level, Performer }
import ./layout { Panel }
import ./samples { absorber, layout_of, point, random_hall, reflector, small_brief }

// Each complaint, as its problem and its path.
fn heard(panels: [(Name, Panel)], brief: Brief = small_brief(), night: Night = 1) -> List<Text> {
  listen(brief, layout_of(panels), night).seats.flat_map(it => it.complaints).map(complaint => {
    problem = match complaint {
      :silence(_) => "silence"
      :weak(_) => "weak"
      :echo(_) => "echo"
    }

    "{problem}: {complaint.path().map(stop => stop.name).join(" > ")}"
  })
}

fn with_limits(change: fn(edit Limits)) -> Brief {
  var brief = small_brief()
  change(edit brief.limits)
  brief
}

const echo_at_near = "echo: violin > back wall > near"
const weak_at_far = "weak: violin > far"

test "the bare hall has an echo at the front, and is weak at the back" {
  expect heard([]) == [echo_at_near, weak_at_far]
}

test "an absorber stops the echo, and a reflector brings more sound" {
  (curtain, shell) = (absorber(2900, 450, 2900, 550), reflector(100, 450, 100, 550))
  expect heard([("curtain", curtain)]) == [weak_at_far]

  // Alone, the shell also throws the wall's echo back down the hall: 82 m, at 50.5 dB.
  expect heard([("shell", shell)]) == [echo_at_near, "echo: violin > back wall > shell > far"]
  expect heard([("curtain", curtain), ("shell", shell)]).is_empty()
}

// The echo comes 105.0 ms late at 55.8 dB.
test "an echo is both later and stronger than the limits" {
  expect heard([], with_limits(it => it.echo_after_ms = 104.9)).has(echo_at_near)
  expect not heard([], with_limits(it => it.echo_after_ms = 105)).has(echo_at_near)
  expect heard([], with_limits(it => it.echo_above_db = 55.7)).has(echo_at_near)
  expect not heard([], with_limits(it => it.echo_above_db = 55.8)).has(echo_at_near)
}

// The far seat gets 62.4 dB directly, and 58.9 dB off the wall 23.3 ms later, or 64.0 dB in all.
test "only early sound counts against weakness" {
  var brief = with_limits(it => it.weak_below_db = 64.1)
  expect heard([], brief).has(weak_at_far)
  brief.limits.weak_below_db = 64
  brief.limits.echo_after_ms = 23.3
  expect not heard([], brief).has(weak_at_far)
  brief.limits.echo_after_ms = 23.2
  expect heard([], brief) == [echo_at_near, weak_at_far, "echo: violin > back wall > far"]
}

test "a seat that's walled off complains of silence, and says what's in the way" {
  far = listen(small_brief(), layout_of([("screen", absorber(2000, 0, 2000, 1000))]), 1).seats[1]
  expect far.complaints is [:silence(silence)] and silence.blocked_by?.name == "screen"
  expect far.complaints[0].path().map(it => it.name) == ["violin", "far"]
}

test "a seat names the loudest of its echoes" {
  near = listen(small_brief(), layout_of([("shell", reflector(100, 450, 100, 550))]), 1).seats[0]
  expect near.complaints is [:echo(echo)] and echo.count == 3 and echo.level_db == 55.8
}

// The three echoes are at 55.8, 55.2 and 52.2 dB, after 46, 48 and 68 m.
test "an echo's count leaves out late sounds that aren't over the strength limit" {
  (limit, count): (Level, Size) = each((52.1, 3), (52.2, 2), (55.2, 1))
  brief = with_limits(it => it.echo_above_db = limit)
  near = listen(brief, layout_of([("shell", reflector(100, 450, 100, 550))]), 1).seats[0]
  expect near.complaints is [:echo(echo)] and echo.count == count
}

test "a complaint of weak sound says what blocks the straight line, if anything does" {
  expect listen(small_brief(), Layout {}, 1).seats[1].complaints is [:weak(clear)]
    and clear.blocked_by is none

  (screen, side) = (absorber(2000, 490, 2000, 510), reflector(1300, 100, 1500, 100))
  far = listen(small_brief(), layout_of([("side", side), ("screen", screen)]), 1).seats[1]
  expect far.complaints is [:weak(weak)]
    and weak.blocked_by == Part { kind: :absorber, name: "screen" }
  expect far.complaints[0].path().map(it => it.name) == ["violin", "side", "far"]
}

test "each of that evening's performers is judged alone" {
  var brief = small_brief()
  brief.program[2].performers.push(Performer { name: "flute", at: point(2500, 500), level_db: 60 })
  expect heard([], brief, 2) == [echo_at_near, weak_at_far]
  expect heard([], brief, 3)
    == [echo_at_near, "weak: flute > near", weak_at_far, "weak: flute > far"]
}

test "in any hall, each seat makes just the complaints that the model does" {
  set_time_limit(120s)
  var all = List<Complaint>()
  for seed in 0..400 {
    (brief, layout) = random_hall(u64(seed))
    night: Night = seed % 7 + 1
    report = listen(brief, layout, night)
    expect report == audience_model.report(brief, layout, night)
    all.extend(report.seats.flat_map(it => it.complaints))
  }

  // The halls are varied enough to bring each kind of complaint.
  expect all.count(it => it is :silence(_)) >= 20
  expect all.count(it => it is :weak(weak) and weak.blocked_by is not none) >= 20
  expect all.count(it => it is :weak(weak) and weak.blocked_by is none) >= 20
  expect all.count(it => it is :echo(echo) and echo.count > 1 and echo.path.size == 4) >= 5
}

// These tests break each rule in `State.rules` on purpose. The routes never do, so nothing else
// would notice if a rule were weakened or removed.
import ./brief { Name }
import ./diary { Rehearsal }
import ./layout { Layout, Panel }
import ./samples { reflector, small_brief }

fn mias_hall() -> Hall {
  Hall {
    mentor: "mia",
    invitation: "come",
    brief: Brief { ..small_brief(), rehearsals_per_day: 2 },
    week: Week { first_concert: Moment.epoch() + 1h },
  }
}

// Ann plays in Mia's hall.
fn sample_state() -> State {
  var state = State {}
  state.halls.insert("h", mias_hall())
  add_player(edit state, "h", "ann")
  state
}

fn add_player(edit state: State, hall_id: Str, name: Str) {
  state.players.insert((hall_id, name), Player {
    name,
    first_night: 1,
    plan: Private(name, Plan {}),
  })
}

fn State.drop_hall(edit self) {
  var tx = saved_state.fake_tx("", Moment.epoch())
  @remove_hall(edit tx, "h")
}

// Returns whether the rules let `user_id` make this edit to the sample state.
fn is_allowed(user_id: Str, make_edit: fn(edit State)) -> Bool {
  is_allowed_from(sample_state(), user_id, make_edit)
}

fn is_allowed_from(before: State, user_id: Str, make_edit: fn(edit State)) -> Bool {
  var after = copy before, tx = saved_state.fake_tx(user_id, Moment.epoch())
  make_edit(edit after)
  saved_state.run_rules(before, after, edit tx)
  tx.broken_rule is none
}

test "only its mentor sets or removes a hall, and nobody edits its brief" {
  expect is_allowed("mia", state => state.drop_hall())
  expect not is_allowed("bo", state => state.drop_hall())
  expect not is_allowed("bo", state => state.halls.insert("other", mias_hall()))
  expect not is_allowed("mia", state => _ = state.halls.update("h", it => it.brief.budget = 1))
}

test "only its mentor replaces a hall's invitation, and nothing else changes with it" {
  user = each("mia", "ann", "")
  expect is_allowed(user, state => _ = state.halls.update("h", it => it.invitation = "new"))
    == (user == "mia")
  hall = Hall { ..mias_hall(), invitation: "new" }
  for other in [
    Hall { ..hall, mentor: "ann" },
    Hall { ..hall, week: Week { first_concert: Moment.epoch() + 2h } },
  ] {
    expect not is_allowed(user, state => state.halls.put("h", other))
  }
}

test "concerts begin one at a time, and not early" {
  var before = sample_state()
  expect not is_allowed("", state => _ = state.halls.update("h", it => it.week.concerts_begun = 1))

  _ = before.halls.update("h", it => it.week = Week {
    first_concert: Moment.epoch() - 99h,
    concerts_begun: 1,
  })

  begun = each(0, 2, 3)
  expect is_allowed_from(
    before,
    "",
    state => _ = state.halls.update("h", it => it.week.concerts_begun = begun),
  ) == (begun == 2)
}

test "a mentor has at most 100 halls" {
  expect is_allowed("mia", state => for i in 1..100 { state.halls.insert("{i}", mias_hall()) })
  expect not is_allowed("mia", state => for i in 0..100 { state.halls.insert("{i}", mias_hall()) })
}

test "players come and go by themselves, or go with their hall" {
  expect is_allowed("bo", state => add_player(edit state, "h", "bo"))
  expect not is_allowed("ann", state => add_player(edit state, "h", "bo"))
  expect not is_allowed("bo", state => add_player(edit state, "no such hall", "bo"))
  expect is_allowed("ann", state => state.players.remove(("h", "ann")))
  expect not is_allowed("bo", state => state.players.remove(("h", "ann")))
}

fn State.put_out(edit self, name: Str) {
  var tx = saved_state.fake_tx("", Moment.epoch())
  @expel(edit tx, ("h", name))
}

test "only its mentor removes a hall's player, and can't edit or add one" {
  user = each("mia", "bo", "ann", "")
  expect is_allowed(user, state => state.put_out("ann")) == (user == "mia")
  expect not is_allowed("mia", state => state.players.remove(("h", "ann")))
  expect not is_allowed("mia", state => state.removals.put(("h", "ann"), ()))
  expect not is_allowed("mia", state => add_player(edit state, "h", "bo"))
  expect not is_allowed("mia", state => _ = state.players.update(("h", "ann"), it => it.name = "a"))
}

test "a removed player never gets back in, and their removal only goes with the hall" {
  var before = sample_state()
  before.put_out("ann")
  expect not is_allowed_from(before, "ann", state => add_player(edit state, "h", "ann"))
  expect not is_allowed_from(
    before,
    each("mia", "ann", ""),
    state => state.removals.remove(("h", "ann")),
  )
  expect is_allowed_from(before, "mia", state => state.drop_hall())
  before.drop_hall()
  expect before.removals.size() == 0
}

test "a hall has at most 50 players" {
  players = each(49, 50)
  var before = sample_state()
  for i in 1..players { add_player(edit before, "h", "{i}") }
  expect is_allowed_from(before, "bo", state => add_player(edit state, "h", "bo")) == (players < 50)
}

test "a member plays in at most 1,000 halls" {
  halls = each(999, 1_000)
  var before = sample_state()
  for i in 0..halls { add_player(edit before, "{i}", "bo") }
  expect is_allowed_from(before, "bo", state => add_player(edit state, "h", "bo"))
    == (halls < 1_000)
}

// Returns whether the rules let Ann's panels be these, from this night on.
fn may_stand(before: State, night: Night, panels: [Panel]) -> Bool {
  layout = Layout { panels: Map.of(panels, it => (Name("{it.from.y}"), it)) }
  plan = Plan { layouts: List.filled_by(7, i => if i + 1 < night { Layout {} } else { layout }) }
  is_allowed_from(before, "ann", state => {
    _ = state.players.update(("h", "ann"), it => it.plan = Private("ann", plan))
  })
}

test "a player's panels cost no more than the budget" {
  night = each(1, 7)
  expect may_stand(sample_state(), night, [reflector(0, 0, 1000, 0)])
  expect not may_stand(sample_state(), night, [reflector(0, 0, 1001, 0)])
}

test "a player makes no more moves in a day than allowed" {
  night = each(1, 7)
  panels = List.filled_by(3, y => reflector(0, y, 9, y))
  expect may_stand(sample_state(), night, panels[..2])
  expect not may_stand(sample_state(), night, panels)
}

test "a night's panels are fixed once its concert begins" {
  (begun, night) = (each(1, 2, 7), each(1, 2, 3, 7))
  var before = sample_state()
  _ = before.halls.update("h", it => it.week.first_concert = Moment.epoch() - 24h * (begun - 1))
  expect may_stand(before, night, [reflector(0, 0, 9, 0)]) == (night > begun)
}

test "a concert is reported once it has begun, and the report stays" {
  report = Private("ann", Report { seats: [] })
  other = Private("ann", Report { seats: [audience.SeatReport { seat: "near", complaints: [] }] })
  var before = sample_state()
  _ = before.halls.update("h", it => it.week.concerts_begun = 2)
  before.reports.insert(("h", "ann", 1), report)

  expect is_allowed_from(before, "", state => state.reports.put(("h", "ann", 2), report))
  expect not is_allowed_from(before, "", state => state.reports.put(("h", "ann", 3), report))
  expect not is_allowed_from(before, "", state => state.reports.put(("h", "bo", 2), report))
  expect not is_allowed_from(before, "", state => state.reports.put(("h", "ann", 1), other))
  expect not is_allowed_from(before, "ann", state => state.reports.remove(("h", "ann", 1)))
  before.drop_hall()
  expect is_allowed_from(before, "", state => state.reports.remove(("h", "ann", 1)))
}

test "a concert is scored once it has begun, and the score stays" {
  (poor, good) =
    (Score { contented_seats: 0, complaints: 2 }, Score { contented_seats: 2, complaints: 0 })
  var before = sample_state()
  _ = before.halls.update("h", it => it.week.concerts_begun = 2)
  before.scores.insert(("h", "ann", 1), poor)

  night = each(1, 2, 3)
  expect is_allowed_from(before, "", state => state.scores.put(("h", "ann", night), good))
    == (night == 2)
  expect not is_allowed_from(before, "ann", state => state.scores.remove(("h", "ann", 1)))
}

fn asked_on(day: Night) -> Rehearsal {
  Rehearsal { day, night: 7, layout: Layout {}, moves_needed: 0 }
}

fn State.write_diary(edit self, name: Str, rehearsals: [Rehearsal]) {
  @diaries.put(("h", name), Private(name, Diary { rehearsals: copy rehearsals }))
}

test "only a player uses their rehearsals, and no more than allowed" {
  (one, tomorrows) = (asked_on(1), asked_on(2))
  expect is_allowed("ann", state => state.write_diary("ann", [one, one]))
  expect not is_allowed("ann", state => state.write_diary("ann", [one, one, one]))
  expect not is_allowed("ann", state => state.write_diary("ann", [one, tomorrows]))
  expect not is_allowed(each("mia", "bo", ""), state => state.write_diary("ann", [one]))
  expect not is_allowed("bo", state => state.write_diary("bo", [one]))
}

test "a rehearsal never changes, and stays while its player does" {
  waiting = asked_on(1)
  played = Rehearsal { ..waiting, score: Score { contented_seats: 0, complaints: 2 } }
  var before = sample_state()
  before.write_diary("ann", [played, waiting])
  expect is_allowed_from(before, "", state => state.write_diary("ann", [played, played]))
  for other in [waiting, Rehearsal { ..played, night: 6 }] {
    expect not is_allowed_from(before, "ann", state => state.write_diary("ann", [other, waiting]))
  }

  expect not is_allowed_from(before, "ann", state => state.write_diary("ann", [played]))
  expect not is_allowed_from(before, "ann", state => state.diaries.remove(("h", "ann")))
  before.drop_hall()
  expect is_allowed_from(before, "", state => state.diaries.remove(("h", "ann")))
}

test "rehearsing changes nothing else" {
  var before = sample_state()
  _ = before.halls.update("h", it => it.week.concerts_begun = 1)
  (table_name, rehearses) = (each("players", "reports", "scores"), each(false, true))
  expect is_allowed_from(before, "ann", state => {
    if rehearses { state.write_diary("ann", [asked_on(2)]) }
    match table_name {
      "players" => _ = state.players.update(("h", "ann"), it => it.name = "anne")
      "reports" => state.reports.put(("h", "ann", 1), Private("ann", Report { seats: [] }))
      else => state.scores.put(("h", "ann", 1), Score { contented_seats: 2, complaints: 0 })
    }
  }) != rehearses

  expect is_allowed_from(before, "ann", state => state.write_diary("ann", [asked_on(2)]))
}

test "a rehearsal's report stays while its player does" {
  report = Private("ann", Report { seats: [] })
  other = Private("ann", Report { seats: [audience.SeatReport { seat: "near", complaints: [] }] })
  var before = sample_state()
  before.rehearsal_reports.insert(("h", "ann", 1), report)

  expect is_allowed_from(before, "", state => state.rehearsal_reports.put(("h", "ann", 2), report))
  expect not is_allowed_from(
    before,
    "",
    state => state.rehearsal_reports.put(("h", "bo", 1), report),
  )
  expect not is_allowed_from(
    before,
    "",
    state => state.rehearsal_reports.put(("h", "ann", 1), other),
  )
  expect not is_allowed_from(
    before,
    "ann",
    state => state.rehearsal_reports.remove(("h", "ann", 1)),
  )
  before.drop_hall()
  expect is_allowed_from(before, "", state => state.rehearsal_reports.remove(("h", "ann", 1)))
}

test "a removed mentor's empty halls are deleted, and no others are" {
  var state = sample_state(), tx = saved_state.fake_tx("mia", Moment.epoch())
  state.halls.insert("empty", Hall { ..mias_hall(), invitation: "empty" })
  state.halls.insert("other", Hall { ..mias_hall(), mentor: "max", invitation: "other" })
  add_player(edit state, "other", "mia")
  state.remove_member(edit tx)
  expect state.halls.all().keys() == ["h", "other"] and state.players.all().keys() == [("h", "ann")]
}

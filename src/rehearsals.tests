// What the test server needs from inside rehearsals.stet.
import server/rules
import server/scenarios { Reply, TestClient, day, kill, move_clock, power_loss, start, wait }
import ./scenes/clients {
  booking, concert, diary_of, enter, is_refused, panels_of, put_up, rehearse, remove, sign_up,
  standings_of, score, take_down, traced, trial_of,
}
import ./diary { Diary }
import ./scenes/games { Game, new_game, set_class }
import ./samples { absorber, drape, duet_brief, layout_of, sail, screen, small_brief }
import ./scenes/servers { Trouble, with_test_server }

// The real routes and queue, with a tracer that has this trouble.
pub fn add_troubled_routes(edit router: http.Router<Text>, trouble: Trouble) {
  router.write("POST /halls/:id/rehearsals", ask)
  router.read("GET /halls/:id/rehearsals", list)
  router.read("GET /halls/:id/rehearsals/:number", show)
  router.background(() => {
    Sessions {}.run(database, :one_peer, job => perform_with(trouble, job), save, options)
  })
}

fn perform_with(trouble: Trouble, job: jobs.Job<Session>) -> Report? {
  trouble.hinder(job.added_at)
  perform(job)
}

// Saves a rehearsal of the screen under a name that's no longer allowed, as if it had been built.
pub fn save_older_data(caller: SignedIn<Text>, request: Request, id: Str) -> Response {
  layout = layout_of([(`.\screen`, screen.1)])
  database.change(rules.caller(caller), (state, tx) => {
    diary = Diary { rehearsals: [Rehearsal { day: 1, night: 1, layout, moves_needed: 1 }] }
    state.diaries.put((id, tx.user_id), Private(tx.user_id, diary))
    Sessions {}.add(edit tx, id, Session { hall: id, member: tx.user_id, number: 1 })
  })

  database.write(request, caller, (state, tx) => {
    plan = Plan { layouts: List.filled(7, layout) }
    _ = state.players.update((id, tx.user_id), player => player.plan = Private(tx.user_id, plan))
    tx.skip_proof()
    http.empty(204)
  })
}

const baffle: (Text, Panel) = ("baffle", absorber(1200, 460, 1300, 460))

// The delay, level and bounces of a sound or an echo.
fn described(reply: Reply, at: Str) -> Text {
  way = List.filled_by(
    reply.int_at("{at}.path.size") - 2,
    i => reply.text_at("{at}.path.{i + 1}.name"),
  )
  "{reply.json_at("{at}.delay_ms")} ms, {reply.json_at("{at}.level_db")} dB, [{way.join(", ")}]"
}

fn sounds(reply: Reply, performer: Int) -> List<Text> {
  at = "seats.0.heard.{performer}.sounds"
  List.filled_by(reply.int_at("{at}.size"), i => {
    "{reply.text_at("{at}.{i}.kind")}: {described(reply, "{at}.{i}")}"
  })
}

test "two players rehearse for two days" with scenarios {
  with_test_server(each_rehearsal: :takes(5s), () => {
    Game { mia, ann, bo, hall } = new_game(duet_brief())
    rehearse_bare(ann, hall)
    be_refused(ann, hall)
    rehearse_for_the_duet(ann, hall)
    use_the_last(ann, bo, hall)
    pry(mia, bo, hall)
    rehearse_and_play(bo, hall)
    start_the_next_day(mia, ann, bo, hall)
  })
}

fn rehearse_bare(ann: TestClient, hall: Reply) {
  expect booking(rehearse(ann, hall)) == [1, 1, 0, 2]
  expect is_refused(diary_of(ann, hall, "/1"), 404, "not_yet")
  expect diary_of(ann, hall).json_at("rehearsals")
    == `[{"number":1,"night":1,"moves_needed":0,"score":null}]`
  expect score(traced(ann, hall, "/1")) == (0, 2)

  seat = diary_of(ann, hall, "/1?seat=A1")
  expect seat.text_at("seats.0.heard.0.performer") == "flute"
  expect seat.json_at("seats.0.heard.0.early_db") == "71.5"
  expect sounds(seat, 0) == [
    "early: 0.0 ms, 70.0 dB, []",
    "early: 12.1 ms, 66.0 dB, [side]",
    "echo: 105.0 ms, 55.8 dB, [back]",
    "late: 108.1 ms, 54.6 dB, [side, back]",
  ]

  expect seat.json_at("seats.0.heard.0.sounds.1.path.1").ends_with(`"x":700.0,"y":0.0}`)
  expect seat.json_at("seats.0.heard.0.sounds.2.path.1").ends_with(`"x":3000.0,"y":500.0}`)
  expect diary_of(ann, hall, "/1?seat=Z9").status() == 404
}

fn be_refused(ann: TestClient, hall: Reply) {
  dear = rehearse(ann, hall, trial_of([sail, screen]))
  expect is_refused(dear, 409, "over_budget") and dear.contains("cost 150")
  for reply in [
    rehearse(ann, hall, trial_of([drape, baffle])),
    put_up(ann, hall, baffle.0, baffle.1),
  ] {
    expect is_refused(
      reply,
      409,
      "in_the_way",
      "the panel 'baffle' is within 50 cm of the seat 'A1'",
    )
  }

  expect rehearse(ann, hall, `{"night":8}`).status() == 400
  expect diary_of(ann, hall).int_at("rehearsals_left") == 2
}

fn rehearse_for_the_duet(ann: TestClient, hall: Reply) {
  expect booking(rehearse(ann, hall, trial_of([drape, sail], night: 2))) == [2, 2, 2, 1]
  played = traced(ann, hall, "/2")
  expect score(played) == (0, 2) and played.text_at("seats.0.complaints.0.path.0.name") == "horn"
  expect described(played, "seats.0.complaints.0") == "104.2 ms, 58.9 dB, [sail, back]"
  expect played.int_at("seats.0.complaints.0.count") == 2
  expect sounds(diary_of(ann, hall, "/2?seat=A1"), 0).filter(it => it.starts_with("echo"))
    == ["echo: 104.2 ms, 58.9 dB, [sail, back]", "echo: 108.9 ms, 57.8 dB, [back, side]"]
  expect ["problem", "path.0.name", "level_db"].map(
    it => played.json_at("seats.1.complaints.0.{it}")
  ) == [`"weak"`, `"flute"`, "67.6"]

  standing = panels_of(ann, hall)
  expect standing.json_at("panels") == `{}` and standing.int_at("moves_left") == 1
}

fn use_the_last(ann: TestClient, bo: TestClient, hall: Reply) {
  expect booking(rehearse(ann, hall, trial_of([screen], night: 2))) == [3, 2, 1, 0]
  seat = traced(ann, hall, "/3?seat=B1")
  expect score(seat) == (1, 2) and seat.json_at("seats.0.heard.0.early_db") == "60.3"
  expect sounds(seat, 0) == ["early: 0.0 ms, 60.3 dB, [side, back]"]
  expect seat.json_at("seats.0.heard.1") == `{"performer":"flute","early_db":null,"sounds":[]}`

  expect is_refused(rehearse(ann, hall), 409, "out_of_rehearsals")
  kill()
  start([])
  expect is_refused(rehearse(ann, hall), 409, "out_of_rehearsals")
  expect diary_of(bo, hall).int_at("rehearsals_left") == 3
}

fn pry(mia: TestClient, bo: TestClient, hall: Reply) {
  expect diary_of(bo, hall).json_at("rehearsals") == "[]"
  expect diary_of(bo, hall, "/1").status() == 404
  expect is_refused(diary_of(bo, hall, "/1?player=ann"), 403, "wrong_role")
  expect diary_of(mia, hall, "?player=ann").int_at("rehearsals.size") == 3
  expect is_refused(rehearse(mia, hall), 403, "wrong_role")
  expect not standings_of(mia, hall).contains("complaints")
}

fn rehearse_and_play(bo: TestClient, hall: Reply) {
  expect put_up(bo, hall, sail.0, sail.1).status() == 200 and rehearse(bo, hall).status() == 201
  expect take_down(bo, hall, "sail").status() == 200
  expect is_refused(diary_of(bo, hall, "/1"), 404, "not_yet")
  seat = traced(bo, hall, "/1?seat=B1")
  expect score(seat) == (1, 1) and seat.json_at("seats.0.heard.0.early_db") == "68.1"

  expect put_up(bo, hall, sail.0, sail.1).status() == 200
  wait(day)
  for query in ["", "?seat=B1"] {
    expect diary_of(bo, hall, "/1{query}").body.replace(`"number":1,`, "")
      == concert(bo, hall, 1, query).body
  }
}

fn start_the_next_day(mia: TestClient, ann: TestClient, bo: TestClient, hall: Reply) {
  for player in [ann, bo] { expect diary_of(player, hall).int_at("rehearsals_left") == 3 }
  expect is_refused(rehearse(ann, hall, `{"night":1}`), 409, "night_over")
  expect booking(rehearse(ann, hall)) == [4, 2, 0, 2] and score(traced(ann, hall, "/4")) == (0, 3)
  pages = ["", "/1", "/2", "/3", "/4"]
  before = pages.map(it => diary_of(ann, hall, it).body)

  expect booking(rehearse(bo, hall, trial_of([drape]))) == [2, 2, 2, 2]
  wait(2s)
  expect is_refused(diary_of(bo, hall, "/2"), 404, "not_yet")
  expect remove(mia, hall, "bo").status() == 204
  expect traced(mia, hall, "?player=bo").status() == 404
  expect pages.map(it => diary_of(ann, hall, it).body) == before
}

test "a hall with no allowance has no rehearsals, but shows what a seat heard" with scenarios {
  with_test_server(each_rehearsal: :takes(5s), () => {
    (mia, ann) = (sign_up("mia"), sign_up("ann"))
    body = json.object().put("brief", small_brief()).finish()
    hall = mia.post("/halls", body.replace(`"rehearsals_per_day":0,`, ""))
    _ = enter(ann, hall)
    expect is_refused(rehearse(ann, hall), 409, "out_of_rehearsals")
    wait(day + 1m)
    expect sounds(concert(ann, hall, 1, "?seat=near"), 0)
      == ["early: 0.0 ms, 70.0 dB, []", "echo: 105.0 ms, 55.8 dB, [back wall]"]
  })
}

// The player asks for ten rehearsals in each hall.
fn backlog(mentor: TestClient, player: TestClient, halls: Int) -> List<Reply> {
  List.filled_by(halls, _ => {
    hall = set_class(mentor, [player], Brief { ..small_brief(), rehearsals_per_day: 10 })
    for _ in 0..10 { expect rehearse(player, hall).status() == 201 }
    hall
  })
}

fn count_waiting(player: TestClient, all: [Reply]) -> Int {
  all.sum(hall => diary_of(player, hall).body.count(`"score":null`))
}

test "waiting rehearsals hold up no concert, and are played after it and a crash" with scenarios {
  with_test_server(each_rehearsal: :takes(5s), () => {
    (mia, ann) = (sign_up("mia"), sign_up("ann"))
    all = backlog(mia, ann, 4)
    move_clock(day)
    wait(10s)
    expect all.all(hall => concert(ann, hall, 1).status() == 200) and count_waiting(ann, all) > 35

    power_loss()
    start([])
    wait(5m)
    expect count_waiting(ann, all) == 0 and diary_of(ann, all[3], "/10").int_at("night") == 1
  })
}

test "one mentor's rehearsals don't keep another's players waiting" with scenarios {
  with_test_server(each_rehearsal: :takes(5s), () => {
    (max, mia, ann) = (sign_up("max"), sign_up("mia"), sign_up("ann"))
    _ = backlog(max, ann, 4)
    hall = set_class(mia, [ann], duet_brief())
    _ = rehearse(ann, hall)
    wait(20s)
    expect count_waiting(ann, [hall]) == 0
  })
}

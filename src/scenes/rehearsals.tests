// Asking for rehearsals, what they say, and that they're always played.
import json
import tasks
import server/scenarios {
  Reply, TestClient, becomes_true, day, kill, move_clock, power_loss, start, wait,
}
import ../brief { Brief }
import ../layout { Panel }
import ../samples { absorber, drape, duet_brief, reflector, sail, screen, small_brief }
import ./clients {
  booking, concert, diary_of, enter, is_refused, mentions, panels_of, put_up, put_up_curtain,
  rehearse, remove, score, sign_up, standings_of, take_down, traced, trial_of,
}
import ./games { Game, new_game, rehearsal_game, set_class }
import ./servers { with_server, with_test_server }

test "two players rehearse for two days" with scenarios {
  with_test_server(each_rehearsal: :takes(5s), () => {
    Game { mia, ann, bo, hall } = new_game(duet_brief())
    rehearse_bare(ann, hall)
    be_refused(ann, hall)
    rehearse_for_the_duet(ann, hall)
    use_the_last(ann, bo, hall)
    pry(mia, bo, hall)
    rehearse_and_play(bo, hall)
    start_the_next_day(mia, ann, bo, hall)
  })
}

const baffle: (Text, Panel) = ("baffle", absorber(1200, 460, 1300, 460))

// The delay, level and bounces of a sound or an echo.
fn described(reply: Reply, at: Str) -> Text {
  way = List.filled_by(
    reply.int_at("{at}.path.size") - 2,
    i => reply.text_at("{at}.path.{i + 1}.name"),
  )
  "{reply.json_at("{at}.delay_ms")} ms, {reply.json_at("{at}.level_db")} dB, [{way.join(", ")}]"
}

fn sounds(reply: Reply, performer: Int) -> List<Text> {
  at = "seats.0.heard.{performer}.sounds"
  List.filled_by(reply.int_at("{at}.size"), i => {
    "{reply.text_at("{at}.{i}.kind")}: {described(reply, "{at}.{i}")}"
  })
}

fn rehearse_bare(ann: TestClient, hall: Reply) {
  expect booking(rehearse(ann, hall)) == [1, 1, 0, 2]
  expect is_refused(diary_of(ann, hall, "/1"), 404, "not_yet")
  expect diary_of(ann, hall).json_at("rehearsals")
    == `[{"number":1,"night":1,"moves_needed":0,"score":null}]`
  expect score(traced(ann, hall, "/1")) == (0, 2)

  seat = diary_of(ann, hall, "/1?seat=A1")
  expect seat.text_at("seats.0.heard.0.performer") == "flute"
  expect seat.json_at("seats.0.heard.0.early_db") == "71.5"
  expect sounds(seat, 0) == [
    "early: 0.0 ms, 70.0 dB, []",
    "early: 12.1 ms, 66.0 dB, [side]",
    "echo: 105.0 ms, 55.8 dB, [back]",
    "late: 108.1 ms, 54.6 dB, [side, back]",
  ]

  expect seat.json_at("seats.0.heard.0.sounds.1.path.1").ends_with(`"x":700.0,"y":0.0}`)
  expect seat.json_at("seats.0.heard.0.sounds.2.path.1").ends_with(`"x":3000.0,"y":500.0}`)
  expect diary_of(ann, hall, "/1?seat=Z9").status() == 404
}

fn be_refused(ann: TestClient, hall: Reply) {
  dear = rehearse(ann, hall, trial_of([sail, screen]))
  expect is_refused(dear, 409, "over_budget") and dear.contains("cost 150")
  for reply in [
    rehearse(ann, hall, trial_of([drape, baffle])),
    put_up(ann, hall, baffle.0, baffle.1),
  ] {
    expect is_refused(
      reply,
      409,
      "in_the_way",
      "the panel 'baffle' is within 50 cm of the seat 'A1'",
    )
  }

  expect rehearse(ann, hall, `{"night":8}`).status() == 400
  expect diary_of(ann, hall).int_at("rehearsals_left") == 2
}

fn rehearse_for_the_duet(ann: TestClient, hall: Reply) {
  expect booking(rehearse(ann, hall, trial_of([drape, sail], night: 2))) == [2, 2, 2, 1]
  played = traced(ann, hall, "/2")
  expect score(played) == (0, 2) and played.text_at("seats.0.complaints.0.path.0.name") == "horn"
  expect described(played, "seats.0.complaints.0") == "104.2 ms, 58.9 dB, [sail, back]"
  expect played.int_at("seats.0.complaints.0.count") == 2
  expect sounds(diary_of(ann, hall, "/2?seat=A1"), 0).filter(it => it.starts_with("echo"))
    == ["echo: 104.2 ms, 58.9 dB, [sail, back]", "echo: 108.9 ms, 57.8 dB, [back, side]"]
  expect ["problem", "path.0.name", "level_db"].map(
    it => played.json_at("seats.1.complaints.0.{it}")
  ) == [`"weak"`, `"flute"`, "67.6"]

  standing = panels_of(ann, hall)
  expect standing.json_at("panels") == `{}` and standing.int_at("moves_left") == 1
}

fn use_the_last(ann: TestClient, bo: TestClient, hall: Reply) {
  expect booking(rehearse(ann, hall, trial_of([screen], night: 2))) == [3, 2, 1, 0]
  seat = traced(ann, hall, "/3?seat=B1")
  expect score(seat) == (1, 2) and seat.json_at("seats.0.heard.0.early_db") == "60.3"
  expect sounds(seat, 0) == ["early: 0.0 ms, 60.3 dB, [side, back]"]
  expect seat.json_at("seats.0.heard.1") == `{"performer":"flute","early_db":null,"sounds":[]}`

  expect is_refused(rehearse(ann, hall), 409, "out_of_rehearsals")
  kill()
  start([])
  expect is_refused(rehearse(ann, hall), 409, "out_of_rehearsals")
  expect diary_of(bo, hall).int_at("rehearsals_left") == 3
}

fn pry(mia: TestClient, bo: TestClient, hall: Reply) {
  expect diary_of(bo, hall).json_at("rehearsals") == "[]"
  expect diary_of(bo, hall, "/1").status() == 404
  expect is_refused(diary_of(bo, hall, "/1?player=ann"), 403, "wrong_role")
  expect diary_of(mia, hall, "?player=ann").int_at("rehearsals.size") == 3
  expect is_refused(rehearse(mia, hall), 403, "wrong_role")
  expect not standings_of(mia, hall).contains("complaints")
}

fn rehearse_and_play(bo: TestClient, hall: Reply) {
  expect put_up(bo, hall, sail.0, sail.1).status() == 200 and rehearse(bo, hall).status() == 201
  expect take_down(bo, hall, "sail").status() == 200
  expect is_refused(diary_of(bo, hall, "/1"), 404, "not_yet")
  seat = traced(bo, hall, "/1?seat=B1")
  expect score(seat) == (1, 1) and seat.json_at("seats.0.heard.0.early_db") == "68.1"

  expect put_up(bo, hall, sail.0, sail.1).status() == 200
  wait(day)
  for query in ["", "?seat=B1"] {
    expect diary_of(bo, hall, "/1{query}").body.replace(`"number":1,`, "")
      == concert(bo, hall, 1, query).body
  }
}

fn start_the_next_day(mia: TestClient, ann: TestClient, bo: TestClient, hall: Reply) {
  for player in [ann, bo] { expect diary_of(player, hall).int_at("rehearsals_left") == 3 }
  expect is_refused(rehearse(ann, hall, `{"night":1}`), 409, "night_over")
  expect booking(rehearse(ann, hall)) == [4, 2, 0, 2] and score(traced(ann, hall, "/4")) == (0, 3)
  pages = ["", "/1", "/2", "/3", "/4"]
  before = pages.map(it => diary_of(ann, hall, it).body)

  expect booking(rehearse(bo, hall, trial_of([drape]))) == [2, 2, 2, 2]
  wait(2s)
  expect is_refused(diary_of(bo, hall, "/2"), 404, "not_yet")
  expect remove(mia, hall, "bo").status() == 204
  expect traced(mia, hall, "?player=bo").status() == 404
  expect pages.map(it => diary_of(ann, hall, it).body) == before
}

test "a hall with no allowance has no rehearsals, but shows what a seat heard" with scenarios {
  with_test_server(each_rehearsal: :takes(5s), () => {
    (mia, ann) = (sign_up("mia"), sign_up("ann"))
    body = json.object().put("brief", small_brief()).finish()
    hall = mia.post("/halls", body.replace(`"rehearsals_per_day":0,`, ""))
    _ = enter(ann, hall)
    expect is_refused(rehearse(ann, hall), 409, "out_of_rehearsals")
    wait(day + 1m)
    expect sounds(concert(ann, hall, 1, "?seat=near"), 0)
      == ["early: 0.0 ms, 70.0 dB, []", "echo: 105.0 ms, 55.8 dB, [back wall]"]
  })
}

test "rehearsals are renewed as each concert begins, until the last" with scenarios {
  with_server(() => {
    Game { ann, hall, .. } = rehearsal_game()
    expect rehearse(ann, hall, `{"night":7}`).body
      == `{"number":1,"night":7,"moves_needed":0,"rehearsals_left":1}`
    wait(day - 1m)
    expect diary_of(ann, hall).int_at("rehearsals_left") == 1
    wait(1m)
    _ = put_up_curtain(ann, hall)
    expect rehearse(ann, hall).body == `{"number":2,"night":2,"moves_needed":1,"rehearsals_left":1}`
    expect rehearse(ann, hall, `{"panels":{}}`).int_at("moves_needed") == 0
    expect is_refused(rehearse(ann, hall), 409, "out_of_rehearsals")

    // Setting the clock back brings no more.
    wait(1m)
    move_clock(-1h)
    expect is_refused(rehearse(ann, hall), 409, "out_of_rehearsals")

    move_clock(7 * day)
    for body in [`{}`, `{"night":1}`, `{"night":8}`] {
      expect is_refused(rehearse(ann, hall, body), 409, "week_over")
    }

    last = diary_of(ann, hall)
    expect last.int_at("rehearsals_left") == 0 and last.int_at("rehearsals.size") == 3
  })
}

test "a bad rehearsal is refused for its own fault, and uses none" with scenarios {
  with_server(() => {
    Game { mia, ann, hall, .. } = rehearsal_game()
    wait(day)
    used = each(0, 2)
    for _ in 0..used { expect rehearse(ann, hall).status() == 201 }
    expect rehearse(sign_up("cy"), hall, "nonsense").status() == 404
    expect is_refused(rehearse(mia, hall, "nonsense"), 403, "wrong_role")
    expect is_refused(rehearse(ann, hall, `{"night":1}`), 409, "night_over")
    expect is_refused(
      rehearse(ann, hall, trial_of([("a", reflector(0, 0, 1001, 0))])),
      409,
      "over_budget",
    )

    // It's in the way on another night, so it could never be put up.
    expect is_refused(
      rehearse(ann, hall, trial_of([("a", absorber(700, 0, 700, 460))])),
      409,
      "in_the_way",
    )
    bad_names = ["", "a/b", ".", ".."].map(it => trial_of([(it, absorber(0, 0, 9, 0))]))
    for body in [`{"night":0}`, `{"panel":{}}`, trial_of([("a", absorber(0, 0, 0, 0))])]
        + bad_names {
      expect rehearse(ann, hall, body).status() == 400
    }

    expect diary_of(ann, hall).int_at("rehearsals_left") == 2 - used
  })
}

test "rehearsals that are asked for at once can't beat the allowance" with scenarios {
  with_server(() => {
    Game { ann, bo, hall, .. } = rehearsal_game()
    replies = tasks.map_index(10, i => rehearse(if i < 5 { ann } else { bo }, hall))
    for own in replies.chunks(5) {
      expect own.filter(it => it.status() == 201).map(it => it.int_at("number")).sorted() == [1, 2]
      expect own.count(it => is_refused(it, 409, "out_of_rehearsals")) == 3
    }
  })
}

test "a rehearsal says what its concert does, in whatever order the panels come" with scenarios {
  with_server(() => {
    Game { mia, ann, bo, hall } = rehearsal_game()
    panels: List<(Text, Panel)> = [
      ("a", absorber(2100, 490, 2100, 510)),
      ("b", absorber(2000, 490, 2000, 510)),
    ]

    expect rehearse(ann, hall, trial_of(panels.reversed(), night: 3)).status() == 201
    for (name, panel) in panels { _ = put_up(ann, hall, name, panel) }
    wait(3 * day + 1m)
    for query in ["", "?seat=near", "?seat=far"] {
      (rehearsed, played) = (diary_of(ann, hall, "/1{query}"), concert(ann, hall, 3, query))
      for field in ["night", "score", "panels.a", "panels.b", "seats"] {
        expect rehearsed.json_at(field) == played.json_at(field)
      }

      expect rehearsed.int_at("number") == 1 and not played.contains(`"number"`)
    }

    expect diary_of(mia, hall, "/1?player=ann").body == diary_of(ann, hall, "/1").body
    expect diary_of(bo, hall, "/1").status() == 404
    for number in [0, 2, Int.min_value()] {
      expect is_refused(diary_of(ann, hall, "/{number}"), 404, "not_found")
    }
  })
}

test "whatever fails, an accepted rehearsal is played, within the allowance" with scenarios {
  set_time_limit(5m)
  with_server(() => {
    Game { ann, hall, .. } = rehearsal_game()
    var replies = List<Reply>()
    simulate(() => {
      replies = tasks.map_index(3, i => rehearse(ann, hall, trial_of([], night: i + 1)))
      wait(1s)
    })

    expect becomes_true(15m, () => not diary_of(ann, hall).contains("null"))
    diary = diary_of(ann, hall)
    expect diary.int_at("rehearsals.size") + diary.int_at("rehearsals_left") == 2
    expect replies.count(it => it.end is :status(201)) <= diary.int_at("rehearsals.size") <= 2
    for i, reply in replies {
      if reply.end is not :status(201) { continue }
      played = diary_of(ann, hall, "/{reply.int_at("number")}")
      expect mentions(played) == ["soloist {i + 1}"]
      expect played.json_at("score")
        == diary.json_at("rehearsals.{reply.int_at("number") - 1}.score")
    }
  })
}

// The player asks for ten rehearsals in each hall.
fn backlog(mentor: TestClient, player: TestClient, halls: Int) -> List<Reply> {
  List.filled_by(halls, _ => {
    hall = set_class(mentor, [player], Brief { ..small_brief(), rehearsals_per_day: 10 })
    for _ in 0..10 { expect rehearse(player, hall).status() == 201 }
    hall
  })
}

fn count_waiting(player: TestClient, all: [Reply]) -> Int {
  all.sum(hall => diary_of(player, hall).body.count(`"score":null`))
}

test "waiting rehearsals hold up no concert, and are played after it and a crash" with scenarios {
  with_test_server(each_rehearsal: :takes(5s), () => {
    (mia, ann) = (sign_up("mia"), sign_up("ann"))
    all = backlog(mia, ann, 4)
    move_clock(day)
    wait(10s)
    expect all.all(hall => concert(ann, hall, 1).status() == 200) and count_waiting(ann, all) > 35

    power_loss()
    start([])
    wait(5m)
    expect count_waiting(ann, all) == 0 and diary_of(ann, all[3], "/10").int_at("night") == 1
  })
}

test "one mentor's rehearsals don't keep another's players waiting" with scenarios {
  with_test_server(each_rehearsal: :takes(5s), () => {
    (max, mia, ann) = (sign_up("max"), sign_up("mia"), sign_up("ann"))
    _ = backlog(max, ann, 4)
    hall = set_class(mia, [ann], duet_brief())
    _ = rehearse(ann, hall)
    wait(20s)
    expect count_waiting(ann, [hall]) == 0
  })
}

// Building a rehearsal, which replaces all of a player's panels at once.
import tasks
import server/scenarios { Reply, TestClient, becomes_true, day, kill, move_clock, start, wait }
import ../brief { Brief }
import ../layout { Panel }
import ../samples { absorber, drape, duet_brief, reflector, sail, screen, small_brief }
import ./clients {
  booking, build, concert, diary_of, is_refused, panels_of, put_up, rehearse, score, shows, sign_up,
  take_down, traced, trial_of,
}
import ./games { Game, new_game, rehearsal_game, set_class }
import ./servers { with_server, with_test_server }

test "two players build their rehearsals through a week" with scenarios {
  with_test_server(each_rehearsal: :takes(5s), () => {
    Game { mia, ann, bo, hall } = new_game(Brief { ..duet_brief(), moves_per_day: 4 })
    build_the_first(ann, bo, hall)
    build_what_a_put_cannot_afford(ann, hall)
    build_with_names_exchanged(bo, hall)
    build_with_no_rehearsals_left(ann, hall)
    be_refused_a_build(mia, ann, bo, hall)
    play_what_was_built(ann, bo, hall)
    build_until_the_week_is_over(ann, hall)
  })
}

// The night, the cost, and the budget and moves left.
fn spending(reply: Reply) -> List<Int> {
  ["night", "cost", "budget_left", "moves_left"].map(it => reply.int_at(it))
}

fn build_the_first(ann: TestClient, bo: TestClient, hall: Reply) {
  expect rehearse(ann, hall, trial_of([sail], night: 1)).int_at("number") == 1
  expect rehearse(ann, hall, trial_of([drape, screen], night: 2)).int_at("number") == 2
  built = build(ann, hall, 1)
  expect shows(built, [sail]) and spending(built) == [1, 60, 60, 3]
  expect panels_of(ann, hall).body == built.body
  expect diary_of(ann, hall).int_at("rehearsals_left") == 1 and shows(panels_of(bo, hall), [])
}

fn build_what_a_put_cannot_afford(ann: TestClient, hall: Reply) {
  expect is_refused(put_up(ann, hall, screen.0, screen.1), 409, "over_budget")
  built = build(ann, hall, 2)
  expect shows(built, [drape, screen]) and spending(built) == [1, 120, 0, 2]
  expect build(ann, hall, 2).body == built.body
}

fn build_with_names_exchanged(bo: TestClient, hall: Reply) {
  for (name, panel) in [sail, drape] { expect put_up(bo, hall, name, panel).status() == 200 }
  exchanged = [(sail.0, drape.1), (drape.0, sail.1)]
  expect rehearse(bo, hall, trial_of(exchanged)).status() == 201
  built = build(bo, hall, 1)
  expect shows(built, exchanged) and built.int_at("cost") == 90
  expect is_refused(diary_of(bo, hall, "/1"), 404, "not_yet")
  wait(10s)  // Ann's two are traced first.
  expect score(traced(bo, hall, "/1")) == (1, 1)
}

fn build_with_no_rehearsals_left(ann: TestClient, hall: Reply) {
  expect booking(rehearse(ann, hall, `{"panels": {}}`)) == [3, 1, 0, 0]
  pages = ["", "/1", "/2", "/3"]
  before = pages.map(it => traced(ann, hall, it).body)
  bare = build(ann, hall, 3)
  expect shows(bare, []) and bare.int_at("cost") == 0
  expect build(ann, hall, 1).status() == 200

  kill()
  start([])
  expect shows(panels_of(ann, hall), [sail])
  expect pages.map(it => diary_of(ann, hall, it).body) == before
}

fn be_refused_a_build(mia: TestClient, ann: TestClient, bo: TestClient, hall: Reply) {
  before = [ann, bo].map(it => panels_of(it, hall).body)
  for (member, number) in [(ann, 0), (ann, 4), (bo, 2), (sign_up("cy"), 1)] {
    expect is_refused(build(member, hall, number), 404, "not_found")
  }

  for query in ["", "?player=ann"] {
    expect is_refused(build(mia, hall, 1, query), 403, "wrong_role")
  }

  expect [ann, bo].map(it => panels_of(it, hall).body) == before
}

fn play_what_was_built(ann: TestClient, bo: TestClient, hall: Reply) {
  wait(day)
  expect concert(ann, hall, 1).body == diary_of(ann, hall, "/1").body.replace(`"number":1,`, "")
  built = build(ann, hall, 2)
  expect shows(built, [drape, screen]) and spending(built) == [2, 120, 0, 1]
  expect shows(concert(ann, hall, 1), [sail]) and score(concert(ann, hall, 1)) == (1, 1)

  wait(day)
  expect concert(ann, hall, 2).body == diary_of(ann, hall, "/2").body.replace(`"number":2,`, "")
  expect score(concert(ann, hall, 2)) == (1, 2) and score(concert(bo, hall, 2)) == (0, 2)
}

fn build_until_the_week_is_over(ann: TestClient, hall: Reply) {
  built = build(ann, hall, 1)
  expect shows(built, [sail]) and spending(built) == [3, 60, 60, 1]
  expect shows(take_down(ann, hall, "sail"), [])
  expect shows(diary_of(ann, hall, "/1"), [sail])

  move_clock(5 * day)
  expect is_refused(build(ann, hall, 1), 409, "week_over") and shows(panels_of(ann, hall), [])
}

test "a build is held to the day's moves, as they're counted when it's built" with scenarios {
  with_test_server(each_rehearsal: :takes(5s), () => {
    Game { ann, hall, .. } = new_game(duet_brief())
    expect rehearse(ann, hall, trial_of([drape, sail])).int_at("moves_needed") == 2
    expect rehearse(ann, hall, trial_of([sail])).int_at("moves_needed") == 1
    expect rehearse(ann, hall, trial_of([])).int_at("moves_needed") == 0

    // The day's one move can be spent again, but two builds don't make two moves.
    expect put_up(ann, hall, screen.0, screen.1).int_at("moves_left") == 0
    expect shows(build(ann, hall, 2), [sail])
    expect is_refused(build(ann, hall, 1), 409, "out_of_moves")
    expect shows(panels_of(ann, hall), [sail])

    move_clock(day)
    expect shows(build(ann, hall, 1), [drape, sail])

    move_clock(day)
    expect is_refused(build(ann, hall, 3), 409, "out_of_moves")
    expect shows(panels_of(ann, hall), [drape, sail])
  })
}

test "a build gets the first refusal that applies, and stays in its hall" with scenarios {
  with_server(() => {
    Game { mia, ann, bo, hall } = rehearsal_game()
    (cy, other_hall) = (sign_up("cy"), set_class(mia, [ann]))
    expect rehearse(ann, hall).status() == 201
    expect build(ann, other_hall, 1).status() == 404
    expect build(bo, hall, 1, "?player=ann").status() == 404
    for number in [-1, Int.min_value(), Int.max_value()] {
      expect is_refused(build(ann, hall, number), 404, "not_found")
    }

    move_clock(7 * day - 1m)
    expect build(ann, hall, 1).int_at("night") == 7
    wait(1m)
    for number in [0, 1, 2] {
      expect is_refused(build(cy, hall, number), 404, "not_found")
      expect is_refused(build(mia, hall, number), 403, "wrong_role")
      expect is_refused(build(ann, hall, number), 409, "week_over")
    }
  })
}

// Two panels that share neither a name nor a place with another row's.
fn row(y: Int) -> List<(Text, Panel)> {
  [("left{y}", reflector(0, y, 9, y)), ("right{y}", absorber(20, y, 29, y))]
}

// Ann has row 0 up, and has rehearsed rows 1 and 2. Bo has rehearsed rows 3 and 4.
fn building_game() -> Game {
  game = new_game(Brief { ..small_brief(), moves_per_day: 4, rehearsals_per_day: 2 })
  Game { ann, bo, hall, .. } = game
  for (name, panel) in row(0) { expect put_up(ann, hall, name, panel).status() == 200 }
  for y in 1..=4 {
    expect rehearse(if y <= 2 { ann } else { bo }, hall, trial_of(row(y))).status() == 201
  }

  game
}

test "builds that are sent at once leave each player one whole rehearsal of theirs" with scenarios {
  with_server(() => {
    Game { ann, bo, hall, .. } = building_game()
    replies = tasks.map_index(4, i => build(if i < 2 { ann } else { bo }, hall, i % 2 + 1))
    for i, reply in replies { expect shows(reply, row(i + 1)) }
    expect [1, 2].any(y => shows(panels_of(ann, hall), row(y)))
    expect [3, 4].any(y => shows(panels_of(bo, hall), row(y)))
  })
}

test "whatever fails as a concert begins, a build is done whole or not at all" with scenarios {
  set_time_limit(5m)
  with_server(() => {
    Game { ann, bo, hall, .. } = building_game()
    move_clock(day - 3s)
    wait(2s)
    var replies = List<Reply>()
    simulate(() => {
      replies.push(build(ann, hall, 1))
      wait(2s)
    })

    expect becomes_true(15m, () => concert(ann, hall, 1).status() == 200)
    (reply, standing, played) = (replies[0], panels_of(ann, hall), concert(ann, hall, 1))
    for it in [standing, played] { expect shows(it, row(0)) or shows(it, row(1)) }

    // Any reply says which it was, except `unsure`, which says that it may have been done.
    if reply.end is :status(200) {
      expect shows(standing, row(1)) and shows(played, row(1)) == (reply.int_at("night") == 1)
    } else if reply.end is :status(_) and not is_refused(reply, 500, "unsure") {
      expect shows(standing, row(0)) and shows(played, row(0))
    }

    expect shows(diary_of(ann, hall, "/1"), row(1)) and shows(panels_of(bo, hall), [])
  })
}

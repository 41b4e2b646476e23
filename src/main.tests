// These tests run the real server on a simulated network, disk and clock.
import tasks
import server/scenarios { Reply, TestClient, becomes_true, day, move_clock, wait }
import ./brief { Brief, Name, Seat, Title }
import ./layout { Panel }
import ./samples { absorber, example_brief, point, reflector, small_brief, studio_brief }
import ./shapes { first_overlap, prints, seat_marks_in, seat_names_in }
import ./scenes/clients {
  build, concert, diary_of, enter, is_refused, mentions, panels_of, path_of, plan_of, put_up,
  put_up_curtain, rehearse, shows, sign_up, standings_of, take_down, trial_of,
}
import ./scenes/games { Game, new_game, rehearsal_game, set_class }
import ./scenes/servers { with_server }

test "the most contented seats over the week win, and a tie is shared" with scenarios {
  with_server(() => {
    Game { ann, bo, hall, .. } = new_game()
    cy = sign_up("cy")
    for player in [ann, bo] { _ = put_up_curtain(player, hall) }
    move_clock(5 * day)
    expect enter(cy, hall).status() == 201
    _ = put_up_curtain(cy, hall)
    _ = put_up(cy, hall, "shell", reflector(100, 450, 100, 550))
    move_clock(day)
    wait(1m)
    expect standings_of(cy, hall).json_at("is_final") == "false"

    move_clock(day)
    wait(1m)
    standings = standings_of(cy, hall)
    expect standings.json_at("is_final") == "true"
    rows = [0, 1, 2].map(i => {
      ["rank", "player", "contented_seats"]
        .map(it => standings.json_at("players.{i}.{it}"))
        .join(" ")
    })

    expect rows == [`1 "ann" 7`, `1 "bo" 7`, `3 "cy" 4`]
    expect standings.json_at("players.2.nights.4") == "null"
    expect standings.json_at("players.2.nights.5") == `{"contented_seats":2,"complaints":0}`
  })
}

test "a floor plan shows the panels, and after the concert the paths" with scenarios {
  with_server(() => {
    Game { mia, ann, bo, hall } = new_game(Brief { ..small_brief(), title: "<b> & co" })
    _ = put_up(ann, hall, "shell", reflector(100, 450, 100, 550))
    plan = plan_of(ann, hall)
    expect plan.body.contains("<title>shell</title>") and plan.body.contains("&lt;b&gt; &amp; co")
    for other in [mia, bo] { expect not plan_of(other, hall).body.contains("shell") }

    expect plan_of(bo, hall, "?player=ann").status() == 403

    wait(day + 1m)
    expect concert(ann, hall, 1, "/plan.svg").body.count("<polyline") == 2
    near = concert(ann, hall, 1, "/plan.svg?seat=near").body
    expect near.count("<polyline") == 1 and near.contains("200.0,500.0 3000.0,500.0 1200.0,500.0")
    expect concert(ann, hall, 1, "/plan.svg?seat=nowhere").status() == 404
  })
}

// Returns Ann, and the paths of her plans of the coming concert, a concert and a rehearsal.
fn plans_of(brief: Brief) -> (TestClient, List<Text>) {
  Game { ann, hall, .. } = new_game(brief)
  expect rehearse(ann, hall).status() == 201
  wait(day + 1m)
  (ann, ["", "/concerts/1", "/rehearsals/1"].map(it => "{path_of(hall)}{it}/plan.svg"))
}

test "ordinary seating has every name printed, clear of the other seats" with scenarios {
  with_server(() => {
    var brief = example_brief()
    if each(false, true) {
      brief.seats = List.filled_by(200, i => Seat {
        name: Name("{Char("ABCDEFGHIJ"[i / 20])}{i % 20 + 1}"),
        at: point(2000 + 90 * (i / 20), 700 + 55 * (i % 20)),
      })
    }

    (ann, plans) = plans_of(brief)
    for svg in plans.map(it => ann.get(it).body) {
      (names, marks) = (seat_names_in(svg, brief.seats), seat_marks_in(svg))
      expect names.size == brief.seats.size and marks.size == brief.seats.size
      expect first_overlap(names + marks, names + marks) is none
    }
  })
}

test "the longest title is on the page, with the night" with scenarios {
  with_server(() => {
    title = Title("Great Hall".repeat(12))
    (ann, plans) = plans_of(Brief { ..each(example_brief(), studio_brief()), title })
    expect prints(ann.get(plans[2]).body, "{title}, rehearsal 1 for night 1")
  })
}

test "a name that can't fit is left out, unless its seat is asked for" with scenarios {
  with_server(() => {
    crowd = List.filled_by(20, i => Seat { name: Name(i.zero_pad(40)), at: point(1500 + i, 500) })
    brief = Brief { ..studio_brief(), seats: studio_brief().seats + crowd }
    (ann, plans) = plans_of(brief)
    for plan in plans[1..] {
      for seat in brief.seats {
        // A1 and B1 have room, so they needn't be asked for.
        svg = ann.get(if crowd.has(seat) { "{plan}?seat={seat.name}" } else { plan }).body
        (names, marks) = (seat_names_in(svg, brief.seats), seat_marks_in(svg))
        expect prints(svg, seat.name) and first_overlap(names, names + marks) is none
        expect brief.seats.all(it => marks.any(mark => mark.text == it.name))
      }
    }
  })
}

test "rehearsals are renewed as each concert begins, until the last" with scenarios {
  with_server(() => {
    Game { ann, hall, .. } = rehearsal_game()
    expect rehearse(ann, hall, `{"night":7}`).body
      == `{"number":1,"night":7,"moves_needed":0,"rehearsals_left":1}`
    wait(day - 1m)
    expect diary_of(ann, hall).int_at("rehearsals_left") == 1
    wait(1m)
    _ = put_up_curtain(ann, hall)
    expect rehearse(ann, hall).body == `{"number":2,"night":2,"moves_needed":1,"rehearsals_left":1}`
    expect rehearse(ann, hall, `{"panels":{}}`).int_at("moves_needed") == 0
    expect is_refused(rehearse(ann, hall), 409, "out_of_rehearsals")

    // Setting the clock back brings no more.
    wait(1m)
    move_clock(-1h)
    expect is_refused(rehearse(ann, hall), 409, "out_of_rehearsals")

    move_clock(7 * day)
    for body in [`{}`, `{"night":1}`, `{"night":8}`] {
      expect is_refused(rehearse(ann, hall, body), 409, "week_over")
    }

    last = diary_of(ann, hall)
    expect last.int_at("rehearsals_left") == 0 and last.int_at("rehearsals.size") == 3
  })
}

test "a bad rehearsal is refused for its own fault, and uses none" with scenarios {
  with_server(() => {
    Game { mia, ann, hall, .. } = rehearsal_game()
    wait(day)
    used = each(0, 2)
    for _ in 0..used { expect rehearse(ann, hall).status() == 201 }
    expect rehearse(sign_up("cy"), hall, "nonsense").status() == 404
    expect is_refused(rehearse(mia, hall, "nonsense"), 403, "wrong_role")
    expect is_refused(rehearse(ann, hall, `{"night":1}`), 409, "night_over")
    expect is_refused(
      rehearse(ann, hall, trial_of([("a", reflector(0, 0, 1001, 0))])),
      409,
      "over_budget",
    )

    // It's in the way on another night, so it could never be put up.
    expect is_refused(
      rehearse(ann, hall, trial_of([("a", absorber(700, 0, 700, 460))])),
      409,
      "in_the_way",
    )
    bad_names = ["", "a/b", ".", ".."].map(it => trial_of([(it, absorber(0, 0, 9, 0))]))
    for body in [`{"night":0}`, `{"panel":{}}`, trial_of([("a", absorber(0, 0, 0, 0))])]
        + bad_names {
      expect rehearse(ann, hall, body).status() == 400
    }

    expect diary_of(ann, hall).int_at("rehearsals_left") == 2 - used
  })
}

test "rehearsals that are asked for at once can't beat the allowance" with scenarios {
  with_server(() => {
    Game { ann, bo, hall, .. } = rehearsal_game()
    replies = tasks.map_index(10, i => rehearse(if i < 5 { ann } else { bo }, hall))
    for own in replies.chunks(5) {
      expect own.filter(it => it.status() == 201).map(it => it.int_at("number")).sorted() == [1, 2]
      expect own.count(it => is_refused(it, 409, "out_of_rehearsals")) == 3
    }
  })
}

test "a rehearsal says what its concert does, in whatever order the panels come" with scenarios {
  with_server(() => {
    Game { mia, ann, bo, hall } = rehearsal_game()
    panels: List<(Text, Panel)> = [
      ("a", absorber(2100, 490, 2100, 510)),
      ("b", absorber(2000, 490, 2000, 510)),
    ]

    expect rehearse(ann, hall, trial_of(panels.reversed(), night: 3)).status() == 201
    for (name, panel) in panels { _ = put_up(ann, hall, name, panel) }
    wait(3 * day + 1m)
    for query in ["", "?seat=near", "?seat=far"] {
      (rehearsed, played) = (diary_of(ann, hall, "/1{query}"), concert(ann, hall, 3, query))
      for field in ["night", "score", "panels.a", "panels.b", "seats"] {
        expect rehearsed.json_at(field) == played.json_at(field)
      }

      expect rehearsed.int_at("number") == 1 and not played.contains(`"number"`)
    }

    expect diary_of(mia, hall, "/1?player=ann").body == diary_of(ann, hall, "/1").body
    expect diary_of(bo, hall, "/1").status() == 404
    for number in [0, 2, Int.min_value()] {
      expect is_refused(diary_of(ann, hall, "/{number}"), 404, "not_found")
    }
  })
}

test "a rehearsal is drawn like its concert, under its own title" with scenarios {
  with_server(() => {
    Game { mia, ann, bo, hall } = rehearsal_game()
    shell = reflector(100, 450, 100, 550)
    _ = rehearse(ann, hall)
    _ = rehearse(ann, hall, trial_of([("shell", shell)], night: 3))
    _ = put_up(ann, hall, "shell", shell)
    wait(3 * day + 1m)
    _ = take_down(ann, hall, "shell")
    for page in ["/plan.svg", "/plan.svg?seat=near"] {
      drawn = concert(ann, hall, 3, page).body
      expect drawn.contains(">The Corridor, night 3<") and drawn.contains(">shell</text>")
      expect diary_of(ann, hall, "/2{page}").body
        == drawn.replace("night 3", "rehearsal 2 for night 3")
    }

    expect diary_of(mia, hall, "/2/plan.svg?player=ann").contains("shell")
    expect diary_of(bo, hall, "/2/plan.svg?player=ann").status() == 403
    expect diary_of(ann, hall, "/2/plan.svg?seat=nowhere").status() == 404
  })
}

test "whatever fails, an accepted rehearsal is played, within the allowance" with scenarios {
  set_time_limit(5m)
  with_server(() => {
    Game { ann, hall, .. } = rehearsal_game()
    var replies = List<Reply>()
    simulate(() => {
      replies = tasks.map_index(3, i => rehearse(ann, hall, trial_of([], night: i + 1)))
      wait(1s)
    })

    expect becomes_true(15m, () => not diary_of(ann, hall).contains("null"))
    diary = diary_of(ann, hall)
    expect diary.int_at("rehearsals.size") + diary.int_at("rehearsals_left") == 2
    expect replies.count(it => it.end is :status(201)) <= diary.int_at("rehearsals.size") <= 2
    for i, reply in replies {
      if reply.end is not :status(201) { continue }
      played = diary_of(ann, hall, "/{reply.int_at("number")}")
      expect mentions(played) == ["soloist {i + 1}"]
      expect played.json_at("score")
        == diary.json_at("rehearsals.{reply.int_at("number") - 1}.score")
    }
  })
}

test "a build gets the first refusal that applies, and stays in its hall" with scenarios {
  with_server(() => {
    Game { mia, ann, bo, hall } = rehearsal_game()
    (cy, other_hall) = (sign_up("cy"), set_class(mia, [ann]))
    expect rehearse(ann, hall).status() == 201
    expect build(ann, other_hall, 1).status() == 404
    expect build(bo, hall, 1, "?player=ann").status() == 404
    for number in [-1, Int.min_value(), Int.max_value()] {
      expect is_refused(build(ann, hall, number), 404, "not_found")
    }

    move_clock(7 * day - 1m)
    expect build(ann, hall, 1).int_at("night") == 7
    wait(1m)
    for number in [0, 1, 2] {
      expect is_refused(build(cy, hall, number), 404, "not_found")
      expect is_refused(build(mia, hall, number), 403, "wrong_role")
      expect is_refused(build(ann, hall, number), 409, "week_over")
    }
  })
}

// Two panels that share neither a name nor a place with another row's.
fn row(y: Int) -> List<(Text, Panel)> {
  [("left{y}", reflector(0, y, 9, y)), ("right{y}", absorber(20, y, 29, y))]
}

// Ann has row 0 up, and has rehearsed rows 1 and 2. Bo has rehearsed rows 3 and 4.
fn building_game() -> Game {
  game = new_game(Brief { ..small_brief(), moves_per_day: 4, rehearsals_per_day: 2 })
  Game { ann, bo, hall, .. } = game
  for (name, panel) in row(0) { expect put_up(ann, hall, name, panel).status() == 200 }
  for y in 1..=4 {
    expect rehearse(if y <= 2 { ann } else { bo }, hall, trial_of(row(y))).status() == 201
  }

  game
}

test "builds that are sent at once leave each player one whole rehearsal of theirs" with scenarios {
  with_server(() => {
    Game { ann, bo, hall, .. } = building_game()
    replies = tasks.map_index(4, i => build(if i < 2 { ann } else { bo }, hall, i % 2 + 1))
    for i, reply in replies { expect shows(reply, row(i + 1)) }
    expect [1, 2].any(y => shows(panels_of(ann, hall), row(y)))
    expect [3, 4].any(y => shows(panels_of(bo, hall), row(y)))
  })
}

test "whatever fails as a concert begins, a build is done whole or not at all" with scenarios {
  set_time_limit(5m)
  with_server(() => {
    Game { ann, bo, hall, .. } = building_game()
    move_clock(day - 3s)
    wait(2s)
    var replies = List<Reply>()
    simulate(() => {
      replies.push(build(ann, hall, 1))
      wait(2s)
    })

    expect becomes_true(15m, () => concert(ann, hall, 1).status() == 200)
    (reply, standing, played) = (replies[0], panels_of(ann, hall), concert(ann, hall, 1))
    for it in [standing, played] { expect shows(it, row(0)) or shows(it, row(1)) }

    // Any reply says which it was, except `unsure`, which says that it may have been done.
    if reply.end is :status(200) {
      expect shows(standing, row(1)) and shows(played, row(1)) == (reply.int_at("night") == 1)
    } else if reply.end is :status(_) and not is_refused(reply, 500, "unsure") {
      expect shows(standing, row(0)) and shows(played, row(0))
    }

    expect shows(diary_of(ann, hall, "/1"), row(1)) and shows(panels_of(bo, hall), [])
  })
}

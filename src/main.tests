// These tests run the real server on a simulated network, disk and clock.
import tasks
import server/scenarios { Reply, becomes_true, day, move_clock, wait }
import ./layout { Panel }
import ./samples { absorber, reflector }
import ./scenes/clients {
  concert, diary_of, is_refused, mentions, put_up, put_up_curtain, rehearse, sign_up, trial_of,
}
import ./scenes/games { Game, rehearsal_game }
import ./scenes/servers { with_server }

test "rehearsals are renewed as each concert begins, until the last" with scenarios {
  with_server(() => {
    Game { ann, hall, .. } = rehearsal_game()
    expect rehearse(ann, hall, `{"night":7}`).body
      == `{"number":1,"night":7,"moves_needed":0,"rehearsals_left":1}`
    wait(day - 1m)
    expect diary_of(ann, hall).int_at("rehearsals_left") == 1
    wait(1m)
    _ = put_up_curtain(ann, hall)
    expect rehearse(ann, hall).body == `{"number":2,"night":2,"moves_needed":1,"rehearsals_left":1}`
    expect rehearse(ann, hall, `{"panels":{}}`).int_at("moves_needed") == 0
    expect is_refused(rehearse(ann, hall), 409, "out_of_rehearsals")

    // Setting the clock back brings no more.
    wait(1m)
    move_clock(-1h)
    expect is_refused(rehearse(ann, hall), 409, "out_of_rehearsals")

    move_clock(7 * day)
    for body in [`{}`, `{"night":1}`, `{"night":8}`] {
      expect is_refused(rehearse(ann, hall, body), 409, "week_over")
    }

    last = diary_of(ann, hall)
    expect last.int_at("rehearsals_left") == 0 and last.int_at("rehearsals.size") == 3
  })
}

test "a bad rehearsal is refused for its own fault, and uses none" with scenarios {
  with_server(() => {
    Game { mia, ann, hall, .. } = rehearsal_game()
    wait(day)
    used = each(0, 2)
    for _ in 0..used { expect rehearse(ann, hall).status() == 201 }
    expect rehearse(sign_up("cy"), hall, "nonsense").status() == 404
    expect is_refused(rehearse(mia, hall, "nonsense"), 403, "wrong_role")
    expect is_refused(rehearse(ann, hall, `{"night":1}`), 409, "night_over")
    expect is_refused(
      rehearse(ann, hall, trial_of([("a", reflector(0, 0, 1001, 0))])),
      409,
      "over_budget",
    )

    // It's in the way on another night, so it could never be put up.
    expect is_refused(
      rehearse(ann, hall, trial_of([("a", absorber(700, 0, 700, 460))])),
      409,
      "in_the_way",
    )
    bad_names = ["", "a/b", ".", ".."].map(it => trial_of([(it, absorber(0, 0, 9, 0))]))
    for body in [`{"night":0}`, `{"panel":{}}`, trial_of([("a", absorber(0, 0, 0, 0))])]
        + bad_names {
      expect rehearse(ann, hall, body).status() == 400
    }

    expect diary_of(ann, hall).int_at("rehearsals_left") == 2 - used
  })
}

test "rehearsals that are asked for at once can't beat the allowance" with scenarios {
  with_server(() => {
    Game { ann, bo, hall, .. } = rehearsal_game()
    replies = tasks.map_index(10, i => rehearse(if i < 5 { ann } else { bo }, hall))
    for own in replies.chunks(5) {
      expect own.filter(it => it.status() == 201).map(it => it.int_at("number")).sorted() == [1, 2]
      expect own.count(it => is_refused(it, 409, "out_of_rehearsals")) == 3
    }
  })
}

test "a rehearsal says what its concert does, in whatever order the panels come" with scenarios {
  with_server(() => {
    Game { mia, ann, bo, hall } = rehearsal_game()
    panels: List<(Text, Panel)> = [
      ("a", absorber(2100, 490, 2100, 510)),
      ("b", absorber(2000, 490, 2000, 510)),
    ]

    expect rehearse(ann, hall, trial_of(panels.reversed(), night: 3)).status() == 201
    for (name, panel) in panels { _ = put_up(ann, hall, name, panel) }
    wait(3 * day + 1m)
    for query in ["", "?seat=near", "?seat=far"] {
      (rehearsed, played) = (diary_of(ann, hall, "/1{query}"), concert(ann, hall, 3, query))
      for field in ["night", "score", "panels.a", "panels.b", "seats"] {
        expect rehearsed.json_at(field) == played.json_at(field)
      }

      expect rehearsed.int_at("number") == 1 and not played.contains(`"number"`)
    }

    expect diary_of(mia, hall, "/1?player=ann").body == diary_of(ann, hall, "/1").body
    expect diary_of(bo, hall, "/1").status() == 404
    for number in [0, 2, Int.min_value()] {
      expect is_refused(diary_of(ann, hall, "/{number}"), 404, "not_found")
    }
  })
}

test "whatever fails, an accepted rehearsal is played, within the allowance" with scenarios {
  set_time_limit(5m)
  with_server(() => {
    Game { ann, hall, .. } = rehearsal_game()
    var replies = List<Reply>()
    simulate(() => {
      replies = tasks.map_index(3, i => rehearse(ann, hall, trial_of([], night: i + 1)))
      wait(1s)
    })

    expect becomes_true(15m, () => not diary_of(ann, hall).contains("null"))
    diary = diary_of(ann, hall)
    expect diary.int_at("rehearsals.size") + diary.int_at("rehearsals_left") == 2
    expect replies.count(it => it.end is :status(201)) <= diary.int_at("rehearsals.size") <= 2
    for i, reply in replies {
      if reply.end is not :status(201) { continue }
      played = diary_of(ann, hall, "/{reply.int_at("number")}")
      expect mentions(played) == ["soloist {i + 1}"]
      expect played.json_at("score")
        == diary.json_at("rehearsals.{reply.int_at("number") - 1}.score")
    }
  })
}

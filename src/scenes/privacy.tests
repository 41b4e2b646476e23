// What a rival can't see or tell of another player's work.
import server/scenarios { anonymous, day, move_clock, wait }
import server/two_worlds
import ../brief { Brief }
import ../samples { absorber, reflector, small_brief }
import ./clients {
  build, concert, panels_of, path_of, put_up, rehearse, sign_up, take_down, trial_of,
}
import ./games { Game, new_game, rehearsal_game, set_class }
import ./servers { with_server }

test "a mentor sees a player's panels, and a rival doesn't" with scenarios {
  with_server(() => {
    Game { mia, ann, bo, hall } = new_game()
    _ = put_up(ann, hall, "secret", reflector(0, 0, 800, 0))
    expect panels_of(mia, hall, "?player=ann").contains("secret")
    expect panels_of(mia, hall, "?player=cy").status() == 404
    expect put_up(mia, hall, "a", reflector(0, 9, 9, 9)).status() == 403

    expect panels_of(bo, hall, "?player=ann").status() == 403
    expect take_down(bo, hall, "secret?player=ann").json_at("panels") == "\{}"
    expect panels_of(ann, hall).contains("secret")
  })
}

test "a rival can't tell whether a player has put up a panel" with scenarios {
  set_time_limit(5m)
  two_worlds.run(with_server, worlds => {
    Game { ann, bo, hall, .. } = new_game(Brief { ..small_brief(), rehearsals_per_day: 2 })
    _ = worlds.secretly(owner: ann, outsiders: [bo, anonymous()], () => {
      put_up(ann, hall, "secret", reflector(0, 0, 1000, 0))
    })

    // Neither her place, her panel's name nor her spending is in Bo's way.
    _ = put_up(bo, hall, "secret", reflector(0, 0, 1000, 0))
    _ = rehearse(bo, hall, trial_of([("other", reflector(0, 0, 1000, 0))]))
    worlds.also_get(["{path_of(hall)}/panels?player=ann", "{path_of(hall)}/plan.svg?player=ann"])
  })
}

// Scores are public, so the two worlds have the same ones: each seat hears silence.
test "a rival can't tell what a player's audience said, beyond the score" with scenarios {
  set_time_limit(5m)
  two_worlds.run(with_server, worlds => {
    Game { ann, bo, hall, .. } = new_game(Brief { ..small_brief(), rehearsals_per_day: 2 })
    max = sign_up("max")
    _ = set_class(max, [ann])  // Max is Ann's mentor, but in another hall.
    _ = worlds.secretly_either(
      owner: ann,
      outsiders: [bo, max],
      () => put_up(ann, hall, "drape", absorber(700, 0, 700, 1000)),
      () => put_up(ann, hall, "board", reflector(900, 400, 900, 600)),
    )

    move_clock(day)
    wait(1m)
    expect concert(bo, hall, 1).status() == 200
    for outsider in [bo, max] { _ = rehearse(outsider, hall) }
    pages = ["/panels", "/plan.svg", "/concerts/1", "/concerts/1/plan.svg"]
    worlds.also_get(["", "&player=ann"].map(it => "{path_of(hall)}/concerts/1?seat=near{it}"))
    worlds.also_get(pages.flat_map(it => ["{path_of(hall)}{it}", "{path_of(hall)}{it}?player=ann"]))
  })
}

test "a rival can't tell whether a player has rehearsed" with scenarios {
  set_time_limit(5m)
  two_worlds.run(with_server, worlds => {
    Game { ann, bo, hall, .. } = rehearsal_game()
    _ = worlds.secretly(owner: ann, outsiders: [bo], () => {
      rehearse(ann, hall, trial_of([("secret", reflector(0, 0, 1000, 0))]))
    })

    wait(1m)
    _ = build(bo, hall, 1, "?player=ann")
    _ = rehearse(bo, hall)
    _ = build(bo, hall, 1)
    wait(1m)
    pages = ["?", "/1?", "/2?", "/1?seat=near&", "/1/plan.svg?"].map(
      it => "{path_of(hall)}/rehearsals{it}"
    )
    worlds.also_get(pages.flat_map(it => ["{it}player=", "{it}player=ann"]))
  })
}

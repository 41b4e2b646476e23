// Putting up and taking down panels, and what a refusal says.
import tasks
import server/scenarios { day, move_clock, wait }
import ../brief { Brief, MoveCount }
import ../samples { absorber, reflector, studio_brief, tiles, touring_brief }
import ./clients {
  build, concert, is_refused, panels_of, put_up, put_up_curtain, rehearse, shows, take_down,
  trial_of,
}
import ./games { Game, new_game }
import ./servers { with_server }

test "a player spends their budget and their moves" with scenarios {
  with_server(() => {
    Game { ann, hall, .. } = new_game()
    first = put_up(ann, hall, "a", reflector(0, 0, 800, 0))
    expect first.int_at("budget_left") == 20 and first.int_at("moves_left") == 1
    expect is_refused(put_up(ann, hall, "b", reflector(0, 9, 201, 9)), 409, "over_budget")
    expect is_refused(put_up(ann, hall, "b", absorber(9, 0, 9, 9)), 409, "in_the_way")
    expect put_up(ann, hall, "b", absorber(0, 9, 9, 9)).int_at("cost") == 85
    expect is_refused(put_up(ann, hall, "c", absorber(0, 19, 9, 19)), 409, "out_of_moves")

    wait(day)
    expect take_down(ann, hall, "a").int_at("cost") == 5
    expect put_up(ann, hall, "c", absorber(0, 19, 9, 19)).int_at("night") == 2

    wait(6 * day)
    expect is_refused(take_down(ann, hall, "b"), 409, "week_over")
    last = panels_of(ann, hall)
    expect last.int_at("panels.c.to.y") == 19 and last.int_at("moves_left") == 0
  })
}

test "panels that are sent at once can't beat the budget or the moves" with scenarios {
  with_server(() => {
    Game { ann, hall, .. } = new_game()
    (length, fitting) = each((600, 1), (100, 2))
    statuses =
      tasks.map_index(5, i => put_up(ann, hall, "p{i}", reflector(0, i, length, i)).status())
    expect statuses.count(it => it == 200) == fitting
      and statuses.count(it => it == 409) == 5 - fitting
    expect panels_of(ann, hall).int_at("cost") == fitting * length / 10
  })
}

test "a panel is refused for its place, then for its cost, and then for the moves" with scenarios {
  with_server(() => {
    Game { ann, hall, .. } = new_game(studio_brief())
    for (name, panel) in tiles(3) { expect put_up(ann, hall, name, panel).status() == 200 }
    across = put_up(ann, hall, "long", reflector(0, 500, 3000, 500))
    expect is_refused(across, 409, "in_the_way", "the panel 'long' touches the wall 'back'")
    dear = put_up(ann, hall, "long", absorber(0, 1200, 2800, 1200))
    expect is_refused(dear, 409, "over_budget", "your panels would cost 310")
    expect is_refused(put_up(ann, hall, "long", absorber(0, 1200, 2700, 1200)), 409, "out_of_moves")
  })
}

test "a refusal names the panel and what's in its way, and the log doesn't" with scenarios {
  with_server(() => {
    Game { ann, hall, .. } = new_game(touring_brief())
    _ = put_up_curtain(ann, hall)
    since = scenarios.checkpoint()
    for (panel, problem) in [
      (absorber(2950, 9, 3000, 9), "touches the wall 'back wall'"),
      (absorber(2850, 500, 2950, 500), "touches the panel 'curtain'"),
      (absorber(2600, 460, 2700, 460), "is within 50 cm of the seat 'far'"),
      (absorber(700, 0, 700, 460), "is within 50 cm of the performer 'soloist 3' on night 3"),
    ] {
      reply = put_up(ann, hall, `"{baffle}"`.percent_encode(), panel)
      expect is_refused(reply, 409, "in_the_way", "the panel '\"\{baffle}\"' {problem}")
    }

    expect not since.was_logged("baffle")
  })
}

test "a refusal for moves or panels gives the number asked for, and the limit" with scenarios {
  with_server(() => {
    Game { ann, hall, .. } = new_game(studio_brief())
    four_moves = "that would make 4 moves for this concert, and the limit is 3"
    expect rehearse(ann, hall, trial_of(tiles(4))).status() == 201
    expect is_refused(build(ann, hall, 1), 409, "out_of_moves", four_moves)
    replies = tiles(4).map(((name, panel)) => put_up(ann, hall, name, panel))
    expect shows(replies[2], tiles(3)) and is_refused(replies[3], 409, "out_of_moves", four_moves)
    for count in [25, 28] {
      message = "that would make {count} panels, and the limit is 24"
      expect is_refused(
        rehearse(ann, hall, trial_of(tiles(count))),
        409,
        "too_many_panels",
        message,
      )
    }
  })
}

type TileCount = Int where 0 <= it <= 40

test "a refusal counts what was asked for, whatever was up at the last concert" (
  limit: MoveCount,
  asked: TileCount,
) with scenarios {
  with_server(() => {
    Game { ann, hall, .. } = new_game(Brief { ..studio_brief(), moves_per_day: limit })
    _ = rehearse(ann, hall, trial_of(tiles(limit)))
    expect build(ann, hall, 1).status() == 200
    move_clock(day)
    (booked, moves) = (rehearse(ann, hall, trial_of(tiles(asked))), asked - limit)
    if asked > 24 {
      message = "that would make {asked} panels, and the limit is 24"
      expect is_refused(booked, 409, "too_many_panels", message)
    } else if moves > limit {
      message = "that would make {moves} moves for this concert, and the limit is {limit}"
      expect is_refused(build(ann, hall, 2), 409, "out_of_moves", message)
    } else {
      expect shows(build(ann, hall, 2), tiles(asked))
    }
  })
}

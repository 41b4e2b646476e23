// What's erased from the disk once a player or a hall has gone.
import server/scenarios { day, move_clock, wait }
import ../brief { Brief }
import ../samples { absorber, small_brief }
import ./clients {
  concert, diary_of, leave, path_of, put_up, rehearse, remove, standings_of, trial_of,
}
import ./games { Game, new_game }
import ./servers { with_server }

test "a removed player's panels and reports are erased" with scenarios {
  with_server(() => {
    Game { mia, bo, hall, .. } = new_game()
    _ = put_up(bo, hall, "telltale", absorber(700, 0, 700, 1000))
    wait(day + 1m)
    expect concert(bo, hall, 1).text_at("seats.0.complaints.0.blocked_by.name") == "telltale"
    expect remove(mia, hall, "bo").status() == 204
    expect scenarios.count_files_containing("telltale") > 0
    wait(2 * day)
    expect scenarios.count_files_containing("telltale") == 0
  })
}

test "a player may leave as a concert begins, and no report outlasts its hall" with scenarios {
  with_server(() => {
    Game { mia, ann, bo, hall } = new_game()
    move_clock(2 * day - 1m)
    wait(1m + each(-1s, 0s, 1s))
    expect leave(ann, "ann password").status() == 204
    wait(1m)
    expect concert(bo, hall, 2).contains("back wall")
    expect standings_of(mia, hall).int_at("players.size") == 1

    expect mia.delete(path_of(hall)).status() == 204
    expect scenarios.count_files_containing("back wall") > 0
    wait(2 * day)
    expect scenarios.count_files_containing("back wall") == 0
  })
}

test "rehearsals are erased when their player's reports are" with scenarios {
  with_server(() => {
    Game { mia, ann, hall, .. } = new_game(Brief { ..small_brief(), rehearsals_per_day: 10 })
    trial = trial_of([("telltale", absorber(700, 0, 700, 1000))])
    for _ in 0..10 { _ = rehearse(ann, hall, trial) }
    wait(1m)
    expect diary_of(ann, hall, "/10").text_at("seats.0.complaints.0.blocked_by.name") == "telltale"
    gone = match each("player", "hall", "account") {
      "player" => remove(mia, hall, "ann")
      "hall" => mia.delete(path_of(hall))
      else => leave(ann, "ann password")
    }

    expect gone.status() == 204 and scenarios.count_files_containing("telltale") > 0
    wait(2 * day)
    expect scenarios.count_files_containing("telltale") == 0
  })
}

test "a leaver's stored replies are erased before they'd expire" with scenarios {
  with_server(() => {
    Game { ann, hall, .. } = new_game()
    repeatable = ann.with_header("idempotency-key", "first panel")
    expect put_up(repeatable, hall, "telltale", absorber(700, 0, 700, 1000)).status() == 200
    expect leave(ann, "ann password").status() == 204
    expect scenarios.count_files_containing("telltale") > 0
    wait(20h)
    expect scenarios.count_files_containing("telltale") == 0
  })
}

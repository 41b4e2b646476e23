// What each night's concert says, and that it's always played.
import tasks
import server/scenarios { Reply, becomes_true, day, kill, move_clock, set_disk_fault, start, wait }
import ../samples { absorber, reflector, small_brief, touring_brief }
import ./clients {
  concert, enter, is_final, is_refused, mentions, path_of, plan_of, put_up, put_up_curtain, remove,
  sign_up, standings_of, take_down,
}
import ./games { Game, new_game, set_class }
import ./servers { with_server, with_test_server }

fn hears_an_echo(reply: Reply) -> Bool { reply.int_at("seats.0.complaints.size") > 0 }

test "each player hears from the audience after the concert" with scenarios {
  with_server(() => {
    Game { mia, ann, bo, hall } = new_game()
    _ = put_up_curtain(ann, hall)
    wait(day - 1m)
    expect is_refused(concert(ann, hall, 1), 404, "not_yet")

    wait(2m)
    expect not hears_an_echo(concert(ann, hall, 1))
    echo = concert(bo, hall, 1)
    expect echo.text_at("seats.0.complaints.0.problem") == "echo"
    expect echo.text_at("seats.0.says") == "I heard violin all over again, off back wall."
    expect echo.json_at("seats.0.complaints.0.delay_ms") == "105.0"
    expect echo.json_at("seats.0.complaints.0.path.1")
      == `{"kind":"wall","name":"back wall","x":3000.0,"y":500.0}`

    expect concert(mia, hall, 1, "?player=ann").body == concert(ann, hall, 1).body
    expect concert(bo, hall, 1, "?player=ann").status() == 403
    expect concert(ann, hall, each(0, 2, 8)).status() == 404
  })
}

test "one seat of a concert shows all that it heard, with that night's panels" with scenarios {
  with_server(() => {
    Game { mia, ann, bo, hall } = new_game()
    _ = put_up(ann, hall, "screen", absorber(2000, 0, 2000, 1000))
    wait(day + 1m)
    _ = take_down(ann, hall, "screen")
    (whole, far) = (concert(ann, hall, 1), concert(ann, hall, 1, "?seat=far"))
    expect far.int_at("seats.size") == 1 and not whole.contains(`"heard"`)
    expect far.json_at("seats.0.heard") == `[{"performer":"violin","early_db":null,"sounds":[]}]`
    expect far.json_at("seats.0.complaints") == whole.json_at("seats.1.complaints")
    expect far.json_at("score") == `{"contented_seats":1,"complaints":1}`

    expect concert(mia, hall, 1, "?player=ann&seat=far").body == far.body
    expect concert(bo, hall, 1, "?player=ann&seat=far").status() == 403
    expect concert(ann, hall, 1, "?seat=nowhere").status() == 404
  })
}

test "a contented seat says the same when it's shown alone" with scenarios {
  with_server(() => {
    var brief = small_brief()
    brief.limits.weak_below_db = 0
    Game { ann, hall, .. } = new_game(brief)
    wait(day + 1m)
    expect concert(ann, hall, 1, "?seat=far").text_at("seats.0.says")
      == concert(ann, hall, 1).text_at("seats.1.says")
  })
}

test "each night keeps its own performers and panels, in its report and its picture"
    with scenarios {
  with_server(() => {
    Game { ann, hall, .. } = new_game(touring_brief())
    _ = put_up(ann, hall, "early", reflector(0, 0, 9, 0))
    wait(day + 1m)
    _ = take_down(ann, hall, "early")
    _ = put_up(ann, hall, "later", reflector(0, 0, 9, 0))
    wait(day)
    _ = take_down(ann, hall, "later")
    for rest in ["", "/plan.svg"] {
      (first, second) = (concert(ann, hall, 1, rest), concert(ann, hall, 2, rest))
      expect mentions(first) == ["soloist 1", "early"]
        and mentions(second) == ["soloist 2", "later"]
    }

    expect mentions(plan_of(ann, hall)) == ["soloist 3"]
  })
}

test "concerts that the server slept through are played as the panels stood" with scenarios {
  with_server(() => {
    Game { mia, ann, hall, .. } = new_game()
    cy = sign_up("cy")
    _ = put_up_curtain(ann, hall)
    kill()
    wait(3 * day + 1h)
    start([])
    expect take_down(ann, hall, "curtain").int_at("night") == 4
    expect enter(cy, hall).status() == 201

    wait(day)
    expect [1, 2, 3, 4].map(night => hears_an_echo(concert(ann, hall, night)))
      == [false, false, false, true]
    expect is_refused(concert(cy, hall, 3), 404, "missed") and hears_an_echo(concert(cy, hall, 4))
    expect mia.delete(path_of(hall)).status() == 204 and concert(ann, hall, 1).status() == 404
  })
}

test "setting the clock back doesn't replay a concert" with scenarios {
  with_server(() => {
    Game { ann, hall, .. } = new_game()
    wait(day + 1m)
    first = concert(ann, hall, 1).body
    move_clock(-1h)
    expect put_up_curtain(ann, hall).int_at("night") == 2
    wait(2h)
    expect concert(ann, hall, 1).body == first
  })
}

test "whatever fails, a concert is played with the panels that were accepted for it"
    with scenarios {
  set_time_limit(5m)
  with_server(() => {
    Game { ann, bo, hall, .. } = new_game()
    move_clock(day - 3s)
    wait(2s)
    var replies = List<Reply>()
    simulate(() => {
      replies = tasks.map_index(2, i => {
        wait(1s * i)
        put_up_curtain(if i == 0 { ann } else { bo }, hall)
      })

      wait(1s)
    })

    for i, player in [ann, bo] {
      expect becomes_true(15m, () => concert(player, hall, 1).status() == 200)
      played = concert(player, hall, 1)
      expect hears_an_echo(played) != played.contains("curtain")
      if replies[i].end is :status(200) {
        expect played.contains("curtain") == (replies[i].int_at("night") == 1)
      }
    }
  })
}

test "concerts are played once a disk that was full for days has room" with scenarios {
  set_time_limit(5m)
  with_server(() => {
    Game { ann, hall, .. } = new_game()
    move_clock(day - 1m)
    wait(59s)

    // The disk is slow, so that it can fill up between a concert's beginning and its report.
    set_disk_fault(:slow(1s), optional: true)
    wait(each(0s, 2.5s, 3.5s))
    set_disk_fault(:full)
    wait(4 * day)
    set_disk_fault(:ok)
    expect becomes_true(1h, () => [1, 2, 3, 4].all(it => concert(ann, hall, it).status() == 200))
  })
}

test "a concert that can't be traced for days is played in the end" with scenarios {
  with_test_server(each_concert: :fails_for(4 * day), () => {
    mia = sign_up("mia")
    hall = set_class(mia, [sign_up("ann")])
    move_clock(7 * day)
    wait(1m)
    move_clock(4 * day - 1h)
    wait(30m, jumps: 30)
    expect not is_final(mia, hall)

    wait(1h, jumps: 60)
    expect is_final(mia, hall)
  })
}

test "one mentor's many halls don't keep another's players waiting" with scenarios {
  with_test_server(each_concert: :takes(5s), () => {
    (max, mia, ann) = (sign_up("max"), sign_up("mia"), sign_up("ann"))
    for _ in 0..40 { _ = set_class(max, [ann]) }
    hall = set_class(mia, [ann])
    move_clock(7 * day)
    wait(30s)
    expect is_final(mia, hall)
  })
}

test "a player's concerts are dropped if they're removed while those wait or are traced"
    with scenarios {
  with_test_server(each_concert: :takes(5s), () => {
    Game { mia, hall, .. } = new_game()
    move_clock(7 * day)
    wait(each(2s, 7s))
    expect not is_final(mia, hall) and remove(mia, hall, "bo").status() == 204
    wait(1m)
    expect is_final(mia, hall) and standings_of(mia, hall).int_at("players.size") == 1
  })
}

type HallCount = Int where 0 <= it <= 30
type ClassSize = Int where 1 <= it <= 4

// When two mentors both have concerts waiting, the queue traces three of each one's at a time.
test "a class waits for its own concerts, however much another mentor has queued" (
  other_halls: HallCount,
  other_size: ClassSize,
  size: ClassSize,
) with scenarios {
  set_time_limit(5m)
  with_test_server(each_concert: :takes(5s), () => {
    (max, mia) = (sign_up("max"), sign_up("mia"))
    players = List.filled_by(4, i => sign_up("player{i}"))
    for _ in 0..other_halls { _ = set_class(max, players[..other_size]) }
    hall = set_class(mia, players[..size])
    move_clock(7 * day)

    // She may also have to wait for the queue to wake, and for a round that has begun.
    wait(5s * ((7 * size).ceil_div(3) + 2))
    expect is_final(mia, hall)
  })
}

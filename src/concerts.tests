// What the test server needs from inside concerts.stet.
import server/scenarios { day, move_clock, wait }
import ./scenes/clients { is_final, remove, sign_up, standings_of }
import ./scenes/games { Game, new_game, set_class }
import ./scenes/servers { Trouble, with_test_server }

// The real routes and queue, with a tracer that has this trouble.
pub fn add_troubled_routes(edit router: http.Router<Text>, trouble: Trouble) {
  router.read("GET /halls/:id/concerts/:night", show)
  router.background(() => jobs.when_due(database, s => s.halls.times(it => it.next_concert), begin))
  router.background(() => {
    Performances {}.run(database, :one_peer, job => perform_with(trouble, job), save, options)
  })
}

fn perform_with(trouble: Trouble, job: jobs.Job<Performance>) -> Report? {
  trouble.hinder(job.added_at)
  perform(job)
}

test "a concert that can't be traced for days is played in the end" with scenarios {
  with_test_server(each_concert: :fails_for(4 * day), () => {
    mia = sign_up("mia")
    hall = set_class(mia, [sign_up("ann")])
    move_clock(7 * day)
    wait(1m)
    move_clock(4 * day - 1h)
    wait(30m, jumps: 30)
    expect not is_final(mia, hall)

    wait(1h, jumps: 60)
    expect is_final(mia, hall)
  })
}

test "one mentor's many halls don't keep another's players waiting" with scenarios {
  with_test_server(each_concert: :takes(5s), () => {
    (max, mia, ann) = (sign_up("max"), sign_up("mia"), sign_up("ann"))
    for _ in 0..40 { _ = set_class(max, [ann]) }
    hall = set_class(mia, [ann])
    move_clock(7 * day)
    wait(30s)
    expect is_final(mia, hall)
  })
}

test "a player's concerts are dropped if they're removed while those wait or are traced"
    with scenarios {
  with_test_server(each_concert: :takes(5s), () => {
    Game { mia, hall, .. } = new_game()
    move_clock(7 * day)
    wait(each(2s, 7s))
    expect not is_final(mia, hall) and remove(mia, hall, "bo").status() == 204
    wait(1m)
    expect is_final(mia, hall) and standings_of(mia, hall).int_at("players.size") == 1
  })
}

type HallCount = Int where 0 <= it <= 30
type ClassSize = Int where 1 <= it <= 4

// When two mentors both have concerts waiting, the queue traces three of each one's at a time.
test "a class waits for its own concerts, however much another mentor has queued" (
  other_halls: HallCount,
  other_size: ClassSize,
  size: ClassSize,
) with scenarios {
  set_time_limit(5m)
  with_test_server(each_concert: :takes(5s), () => {
    (max, mia) = (sign_up("max"), sign_up("mia"))
    players = List.filled_by(4, i => sign_up("player{i}"))
    for _ in 0..other_halls { _ = set_class(max, players[..other_size]) }
    hall = set_class(mia, players[..size])
    move_clock(7 * day)

    // She may also have to wait for the queue to wake, and for a round that has begun.
    wait(5s * ((7 * size).ceil_div(3) + 2))
    expect is_final(mia, hall)
  })
}

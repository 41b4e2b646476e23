// A mentor's removal of a player.
import json
import tasks
import server/scenarios { Reply, anonymous, as_user, day, move_clock, power_loss, start, wait }
import ../samples { absorber }
import ./clients {
  concert, enter, is_refused, panels_of, path_of, put_up, put_up_curtain, remove, set_hall, sign_up,
  standings_of,
}
import ./games { Game, new_game, set_class }
import ./servers { with_server }

test "a mentor removes a player, who never gets back in" with scenarios {
  with_server(() => {
    Game { mia, ann, bo, hall } = new_game()
    (stranger, other_hall) = (sign_up("cy"), set_class(mia, [bo]))
    _ = put_up(ann, hall, "spare", absorber(0, 0, 9, 0))
    for it in [hall, other_hall] { _ = put_up_curtain(bo, it) }
    wait(day + 1m)
    before = standings_of(ann, hall)
    expect before.text_at("players.0.player") == "bo" and before.int_at("players.1.rank") == 2
    (report, panels) = (concert(ann, hall, 1).body, panels_of(ann, hall).body)
    other_report = concert(bo, other_hall, 1).body

    for player in [ann, bo] {
      expect is_refused(remove(player, hall, "bo"), 403, "wrong_role")
    }

    expect is_refused(remove(ann, hall, "nobody"), 403, "wrong_role")
    expect remove(stranger, hall, "bo").status() == 404
    for name in ["Bo", "cy", "mia"] { expect remove(mia, hall, name).status() == 404 }
    expect remove(mia, hall, "bo").status() == 204 and remove(mia, hall, "bo").status() == 404

    wait(1m)
    after = standings_of(ann, hall)
    expect after.int_at("players.size") == 1 and after.int_at("players.0.rank") == 1
    expect after.json_at("players.0.nights") == before.json_at("players.1.nights")
    expect concert(ann, hall, 1).body == report and panels_of(ann, hall).body == panels
    expect concert(mia, hall, 1, "?player=bo").status() == 404
    for page in ["", "/panels", "/plan.svg", "/concerts/1", "/standings"] {
      expect bo.get("{path_of(hall)}{page}").status() == 404
    }

    expect put_up_curtain(bo, hall).status() == 404
    expect not bo.get("/halls").contains(hall.text_at("id"))
    expect concert(bo, other_hall, 1).body == other_report

    expect is_refused(enter(bo, hall), 403, "removed")
    power_loss()
    start([])
    expect is_refused(enter(bo, hall), 403, "removed")
    move_clock(7 * day)
    expect is_refused(enter(bo, hall), 403, "removed") and remove(mia, hall, "ann").status() == 204
  })
}

test "a removed player's place is free" with scenarios {
  with_server(() => {
    Game { mia, hall, .. } = new_game()
    for i in 2..50 { expect enter(sign_up("player{i}"), hall).status() == 201 }
    newcomer = sign_up("cy")
    expect enter(newcomer, hall).status() == 409
    expect remove(mia, hall, "bo").status() == 204 and enter(newcomer, hall).status() == 201
  })
}

test "a player can't see the hall again by repeating a write from before their removal"
    with scenarios {
  with_server(() => {
    (mia, ann) = (sign_up("mia"), sign_up("ann").with_header("idempotency-key", "entry"))
    hall = set_class(mia, [ann])
    expect remove(mia, hall, "ann").status() == 204
    expect is_refused(enter(ann, hall), 409, "already_done")
  })
}

test "no name keeps a player from being removed" with scenarios {
  with_server(() => {
    mia = sign_up("mia")
    hall = set_hall(mia)
    for name in [
      "a/b", "a\\b", ".", "..", "...", "a b", " a", "a+b", "%2F", "a?b#c", "a;b", "*", "Émile",
    ] {
      body = json.object().put("name", name).put("password", "a long password").finish()
      joined = anonymous().post("/join", body)
      if joined.status() == 400 { continue }
      expect enter(as_user("odd").with_login(joined), hall).status() == 201
      listed = standings_of(mia, hall).text_at("players.0.player")
      expect remove(mia, hall, listed).status() == 204
    }
  })
}

test "a player who acts while they're being removed ends up out" with scenarios {
  set_time_limit(5m)
  with_server(() => {
    Game { mia, bo, hall, .. } = new_game()
    var replies = List<Reply>()
    simulate(() => {
      replies = tasks.map_index(3, i => match i {
        0 => put_up_curtain(bo, hall)
        1 => remove(mia, hall, "bo")
        else => enter(bo, hall)
      })
    })

    again = remove(mia, hall, "bo").status()
    expect again == 404 or (again == 204 and replies[1].end is not :status(204))
    expect is_refused(enter(bo, hall), 403, "removed")
    expect standings_of(mia, hall).int_at("players.size") == 1
  })
}

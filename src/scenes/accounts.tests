// Joining, tokens and leaving.
import tasks
import server/scenarios {
  Reply, TestClient, anonymous, becomes_true, day, move_clock, set_disk_fault, wait,
}
import ../main
import ../samples { drape, studio_brief }
import ./clients {
  concert, enter, is_refused, leave, log_in, panels_of, path_of, put_up, ranking, set_hall, shows,
  sign_up, standings_of,
}
import ./games { set_class }
import ./servers { with_server }

const dees_login = `{"name":"dee","password":"dee password"}`

fn join_with(code: Str) -> Reply {
  anonymous().with_header("join-code", code).post("/join", dees_login)
}

test "where there's a join code, joining needs it and logging in doesn't" with scenarios {
  scenarios.run(main.main, settings: ["JOIN_CODE=stalls-and-circle"], () => {
    expect is_refused(anonymous().post("/join", dees_login), 403, "wrong_code")
    for code in ["", "stalls", "stalls-and-circles", "Stalls-and-circle", "stalls-and-circlé"] {
      expect is_refused(join_with(code), 403, "wrong_code")
    }

    expect anonymous().post("/login", dees_login).status() == 401
    expect join_with("stalls-and-circle").status() == 200
    expect log_in("dee").get("/halls").status() == 200

    // A stranger isn't told that the name is taken.
    expect is_refused(join_with("stalls"), 403, "wrong_code")
  })
}

test "with no join code or an empty one, anyone may join" with scenarios {
  scenarios.run(main.main, settings: [each("OTHER=1", "JOIN_CODE=")], () => {
    expect join_with("anything").status() == 200 and sign_up("ann").get("/halls").status() == 200
  })
}

test "an account keeps 20 tokens, and a further login ends the one least recently used"
    with scenarios {
  with_server(() => {
    var tokens: List<TestClient> = [sign_up("bob")]
    uses_first = each(false, true)
    for login in 1..=20 {
      if uses_first and login == 20 { expect tokens[0].get("/halls").status() == 200 }
      tokens.push(log_in("bob"))
    }

    ended = if uses_first { 1 } else { 0 }
    for i, token in tokens {
      expect token.get("/halls").status() == if i == ended { 401 } else { 200 }
    }
  })
}

test "a token lasts for 30 days from its login" with scenarios {
  with_server(() => {
    bob = sign_up("bob")
    move_clock(30 * day - 1m)
    expect bob.get("/halls").status() == 200
    wait(2m)
    expect bob.get("/halls").status() == 401
  })
}

test "logging out ends just that token" with scenarios {
  with_server(() => {
    (first, second) = (sign_up("ann"), log_in("ann"))
    expect second.post("/logout", "").status() == 204 and second.get("/halls").status() == 401
    expect first.get("/halls").status() == 200
  })
}

test "deleting an account needs its password, however recent the login" with scenarios {
  with_server(() => {
    ann = sign_up("ann")
    wait(each(0s, day))
    expect ann.delete("/me").status() == 403
    for body in [`{}`, `{"password":null}`, `{"password":""}`, `{"password":"a wrong one"}`] {
      expect ann.call("DELETE", "/me", body).status() == 403
    }

    expect leave(ann, "ann password").status() == 204 and ann.get("/halls").status() == 401
  })
}

test "a player's entry goes with their account, and a new one of that name starts afresh"
    with scenarios {
  with_server(() => {
    (mia, ann, bob) = (sign_up("mia"), sign_up("ann"), sign_up("bob"))
    hall = set_class(mia, [ann, bob], studio_brief())
    expect put_up(ann, hall, drape.0, drape.1).status() == 200
    wait(day + 1m)
    expect ranking(standings_of(bob, hall)) == ["1 ann 1", "2 bob 0"]
    expect leave(ann, "ann password").status() == 204
    expect ranking(standings_of(bob, hall)) == ["1 bob 0"]

    new_ann = sign_up("ann")
    expect new_ann.get("/halls").int_at("halls.size") == 0 and enter(new_ann, hall).status() == 201
    standing = panels_of(new_ann, hall)
    expect shows(standing, []) and standing.int_at("night") == 2
    expect is_refused(concert(new_ann, hall, 1), 404, "missed")
  })
}

test "a mentor can't leave while a hall of theirs has a player" with scenarios {
  with_server(() => {
    (mia, ann) = (sign_up("mia"), sign_up("ann"))
    (hall, empty_hall) = (set_class(mia, [ann], studio_brief()), set_hall(mia))
    refused = leave(mia, "mia password")
    expect is_refused(refused, 409, "has_players") and refused.contains("delete those halls first")
    expect mia.delete("/me").status() == 403 and leave(mia, "ann password").status() == 403
    wait(day + 1m)
    expect mia.get("/halls").int_at("halls.size") == 2 and concert(ann, hall, 1).status() == 200

    move_clock(6 * day)
    expect becomes_true(15m, () => concert(ann, hall, 7).status() == 200)
    expect is_refused(leave(mia, "mia password"), 409, "has_players")
    expect mia.delete(path_of(hall)).status() == 204 and leave(mia, "mia password").status() == 204
    expect enter(ann, empty_hall).status() == 404
  })
}

test "of a mentor who leaves and a player who enters at once, just one succeeds" with scenarios {
  with_server(() => {
    (mia, ann, bob) = (sign_up("mia"), sign_up("ann"), sign_up("bob"))
    hall = set_class(mia, [ann], studio_brief())
    expect leave(ann, "ann password").status() == 204
    expect becomes_true(1m, () => standings_of(mia, hall).int_at("players.size") == 0)

    // The disk is slow, so that one request can arrive while the other is being saved.
    set_disk_fault(:slow(100ms))
    delays = each([0s, 0s], [50ms, 0s], [0s, 50ms], [0s, 150ms])
    statuses = tasks.map_index(2, i => {
      wait(delays[i])
      (if i == 0 { leave(mia, "mia password") } else { enter(bob, hall) }).status()
    })

    expect statuses == [409, 201] or statuses == [204, 404]
  })
}

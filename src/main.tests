// These tests run the real server on a simulated network, disk and clock.
import json
import server/access_test { Customer }
import server/request_search
import server/scenarios { Reply, TestClient, anonymous, as_user, day, kill, start, wait }
import ./brief { Brief }
import ./samples { small_brief }

fn with_server(scenario: fn()) { scenarios.run(main, scenario) }

fn sign_up(name: Str) -> TestClient {
  as_user(name).with_login(anonymous().post("/join", "name={name}&password={name}+password", :form))
}

fn log_in(name: Str) -> TestClient {
  as_user(name)
    .with_login(anonymous().post("/login", "name={name}&password={name}+password", :form))
}

fn set_hall(mentor: TestClient, brief: Brief = small_brief()) -> Reply {
  mentor.post("/halls", json.object().put("brief", brief).finish())
}

fn enter(player: TestClient, hall: Reply) -> Reply {
  player.post("/entries", json.object().put("invitation", hall.text_at("invitation")).finish())
}

fn path_of(hall: Reply) -> Text { "/halls/{hall.text_at("id")}" }

test "a mentor sets a hall, and it outlasts a crash" with scenarios {
  with_server(() => {
    expect set_hall(anonymous()).status() == 401
    mia = sign_up("mia")
    hall = set_hall(mia)
    expect hall.status() == 201 and hall.int_at("brief.budget") == 100

    kill()
    start([])
    expect mia.get(path_of(hall)).json_at("brief") == json.encode(small_brief())
  })
}

test "a budget is a whole number that isn't negative" with scenarios {
  with_server(() => {
    mia = sign_up("mia")
    body = json.object().put("brief", small_brief()).finish()
    for budget in ["99.5", "-1", "1000000001", `"100"`] {
      reply = mia.post("/halls", body.replace(`"budget":100`, "\"budget\":{budget}"))
      expect reply.status() == 400 and reply.text_at("field") == "brief.budget"
    }
  })
}

test "a hall that can't be played is refused, with the part that's at fault" with scenarios {
  with_server(() => {
    var brief = small_brief()
    brief.seats[1].at = brief.walls[0].from
    reply = set_hall(sign_up("mia"), brief)
    expect reply.status() == 400 and reply.text_at("field") == "brief.seats[1]"
    expect reply.contains("is within 50 cm of a wall")
  })
}

test "the concerts are a day apart, from a time in the coming year" with scenarios {
  with_server(() => {
    mia = sign_up("mia")
    expect set_hall(mia).text_at("concerts.0").starts_with("2027-03-02T09:00")
    body = json.object().put("brief", small_brief()).put("first_concert", "WHEN").finish()
    hall = mia.post("/halls", body.replace("WHEN", "2027-03-01T20:00:00+01:00"))
    expect hall.text_at("concerts.6").starts_with("2027-03-07T19:00:00")
    for time in ["2027-03-01T08:00:00Z", "2029-03-01T19:00:00Z", "tonight"] {
      expect mia.post("/halls", body.replace("WHEN", time)).text_at("field") == "first_concert"
    }
  })
}

test "a player may enter until the last concert begins" with scenarios {
  with_server(() => {
    (mia, ann, bo) = (sign_up("mia"), sign_up("ann"), sign_up("bo"))
    hall = set_hall(mia)
    wait(7 * day - 1m)
    expect enter(ann, hall).status() == 201
    wait(1m)
    expect enter(bo, hall).text_at("error") == "week_over" and enter(ann, hall).status() == 200
  })
}

test "a player enters by invitation, and isn't shown it" with scenarios {
  with_server(() => {
    (mia, ann) = (sign_up("mia"), sign_up("ann"))
    hall = set_hall(mia)
    expect ann.get(path_of(hall)).status() == 404
    expect ann.post("/entries", `{"invitation":"a guess"}`).status() == 404
    expect enter(mia, hall).status() == 403

    expect enter(ann, hall).status() == 201
    expect enter(ann, hall).status() == 200
    seen = ann.get(path_of(hall))
    expect seen.text_at("role") == "player" and not seen.contains(hall.text_at("invitation"))
    expect ann.get("/halls").text_at("halls.0.title") == "The Corridor"
    expect mia.get("/halls").text_at("halls.0.role") == "mentor"
  })
}

test "only its mentor deletes a hall" with scenarios {
  with_server(() => {
    (mia, ann) = (sign_up("mia"), sign_up("ann"))
    hall = set_hall(mia)
    _ = enter(ann, hall)
    expect ann.delete(path_of(hall)).status() == 403
    expect mia.delete(path_of(hall)).status() == 204
    expect ann.get("/halls").int_at("halls.size") == 0 and enter(ann, hall).status() == 404
  })
}

test "an old session needs the password to delete the account" with scenarios {
  with_server(() => {
    ann = sign_up("ann")
    wait(day)
    expect ann.delete("/me").status() == 403
    expect ann.call("DELETE", "/me", `{"password":"ann password"}`).status() == 204
  })
}

// A customer is a mentor with a hall and its player.
fn set_up_customer(name: Str) -> Customer {
  (mentor, spare, player) = (sign_up(name), log_in(name), sign_up("{name}player"))
  brief = Brief { ..small_brief(), title: "{name} hall" }
  body = json.object().put("brief", brief).put("first_concert", "2027-03-01T19:00:00Z").finish()
  hall = mentor.post("/halls", body)
  expect enter(player, hall).status() == 201
  Customer {
    people: [mentor, player],
    leavers: [(spare, spare.new_request("POST", "/logout", ""))],
  }
}

test "each route keeps halls apart" with scenarios {
  set_time_limit(5m)
  access_test.run(with_server, set_up_customer, [:shared_input("POST /entries", "invitation")])
}

test "no sequence of requests breaks a rule" (seed: request_search.Seed) with scenarios {
  request_search.run(with_server, seed, set_up_customer)
}

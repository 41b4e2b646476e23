// These tests run the real server on a simulated network, disk and clock.
import json
import server/access_test { Customer }
import server/request_search
import server/scenarios { Reply, TestClient, anonymous, as_user, day, kill, start, wait }
import ./brief { Brief }
import ./samples { small_brief }

fn with_server(scenario: fn()) { scenarios.run(main, scenario) }

fn sign_up(name: Str) -> TestClient {
  as_user(name).with_login(anonymous().post("/join", "name={name}&password={name}+password", :form))
}

fn log_in(name: Str) -> TestClient {
  as_user(name)
    .with_login(anonymous().post("/login", "name={name}&password={name}+password", :form))
}

fn set_hall(mentor: TestClient, brief: Brief = small_brief()) -> Reply {
  mentor.post("/halls", json.object().put("brief", brief).finish())
}

test "a mentor sets a hall, and it outlasts a crash" with scenarios {
  with_server(() => {
    expect set_hall(anonymous()).status() == 401
    hall = set_hall(sign_up("mia"))
    expect hall.status() == 201 and hall.int_at("brief.budget") == 100

    kill()
    start([])
    expect scenarios.stored_rows("halls").size == 1
  })
}

test "a budget is a whole number that isn't negative" with scenarios {
  with_server(() => {
    mia = sign_up("mia")
    body = json.object().put("brief", small_brief()).finish()
    for budget in ["99.5", "-1", "1000000001", `"100"`] {
      reply = mia.post("/halls", body.replace(`"budget":100`, "\"budget\":{budget}"))
      expect reply.status() == 400 and reply.text_at("field") == "brief.budget"
    }
  })
}

test "an old session needs the password to delete the account" with scenarios {
  with_server(() => {
    ann = sign_up("ann")
    wait(day)
    expect ann.delete("/me").status() == 403
    expect ann.call("DELETE", "/me", `{"password":"ann password"}`).status() == 204
  })
}

// A customer is a mentor with a hall.
fn set_up_customer(name: Str) -> Customer {
  (mentor, spare) = (sign_up(name), log_in(name))
  expect set_hall(mentor, Brief { ..small_brief(), title: "{name} hall" }).status() == 201
  Customer { people: [mentor], leavers: [(spare, spare.new_request("POST", "/logout", ""))] }
}

test "each route keeps halls apart" with scenarios {
  set_time_limit(5m)
  access_test.run(with_server, set_up_customer)
}

test "no sequence of requests breaks a rule" (seed: request_search.Seed) with scenarios {
  request_search.run(with_server, seed, set_up_customer)
}

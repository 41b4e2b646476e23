// Tries every route as every kind of caller, and in any order.
import json
import server/access_test { Customer }
import server/request_search
import server/scenarios { anonymous, as_user, wait }
import ../brief { Brief }
import ../samples { absorber, reflector, small_brief }
import ./clients {
  build, concert, enter, leave, log_in, panels_of, path_of, put_up, rehearse, remove, sign_up,
  trial_of,
}
import ./servers { with_server }

// A customer is a mentor with a hall and its player.
fn set_up_customer(name: Str) -> Customer {
  (mentor, spare, player) = (sign_up(name), log_in(name), sign_up("{name}player"))
  brief = Brief { ..small_brief(), title: "{name} hall", rehearsals_per_day: 10 }
  body = json.object().put("brief", brief).put("first_concert", Clock.now() + 1m).finish()
  hall = mentor.post("/halls", body)
  expect enter(player, hall).status() == 201
  expect put_up(player, hall, "{name}panel", reflector(0, 0, 100, 0)).status() == 200
  expect panels_of(mentor, hall, "?player={name}player").status() == 200

  // The rehearsal keeps that panel, so that a build doesn't take it away from the other routes.
  trial =
    trial_of([("{name}panel", reflector(0, 0, 100, 0)), ("{name}trial", absorber(0, 9, 9, 9))])
  expect rehearse(player, hall, trial).status() == 201
  expect build(player, hall, 1).status() == 200

  // The guest has the player's password, so that a copy of their request deletes that account too.
  login = "name={name}guest&password={name}player+password"
  guest = as_user("{name}guest").with_login(anonymous().post("/join", login, :form))
  expect enter(guest, hall).status() == 201
  expect remove(mentor, hall, "{name}guest").status() == 204
  expect leave(guest, "{name}player password").status() == 204
  wait(2m)
  expect concert(mentor, hall, 1, "?player={name}player").status() == 200
  Customer {
    people: [mentor, player],
    leavers: [(spare, spare.new_request("POST", "/logout", ""))],
  }
}

// If it may set new halls, the test tries to put up panels in ones that nobody has entered. So
// those two routes take turns.
test "each route keeps halls apart" with scenarios {
  set_time_limit(5m)
  resting = each("POST /halls", "PUT /halls/:id/panels/:name")
  access_test.run(with_server, set_up_customer, [
    :shared_input("POST /entries", "invitation"),
    :untested(resting),
  ])
}

// Here the mentor mustn't try removals of their own, or the leaver would be gone too soon.
test "no route shows the hall to a removed player" with scenarios {
  set_time_limit(5m)
  access_test.run(
    with_server,
    name => {
      (customer, leaver) = (set_up_customer(name), sign_up("{name}leaver"))
      mentor = customer.people[0]
      hall = mentor.get("/halls/{mentor.get("/halls").text_at("halls.0.id")}")
      expect enter(leaver, hall).status() == 201
      removal = mentor.new_request("DELETE", "{path_of(hall)}/players/{name}leaver", "")
      Customer { ..customer, leavers: [(leaver, removal)] }
    },
    [
      :shared_input("POST /entries", "invitation"),
      :untested("POST /halls"),
      :untested("DELETE /halls/:id/players/:name"),
    ],
  )
}

test "no sequence of requests breaks a rule" (seed: request_search.Seed) with scenarios {
  set_time_limit(5m)
  request_search.run(with_server, seed, set_up_customer)
}

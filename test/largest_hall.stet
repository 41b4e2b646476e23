// Plays a concert and three rehearsals on the built server in the largest hall that it takes: 64
// walls, 24 panels, 300 seats and 4 performers, all with the longest names. The hall is round, so
// that it has many paths, and its limits make every seat complain twice of every performer.
import exec
import json { Json }
import math { tau }
import settings
import tasks
import web
import /src/brief { Brief, Evening, Limits, Name, Performer, Prices, Seat, Wall }
import /src/geometry { Point }
import /src/layout { Panel }

fn long_name(number: Int) -> Name { Name("{"🎻".repeat(37)}{number.zero_pad(3)}") }

fn on_circle(radius: F64, step: Int, steps: Int) -> Point {
  angle = tau * F64(step) / F64(steps)
  x = (5_000.0 + radius * angle.cos()).to_int(0, 10_000) else panic("it's in the hall")
  y = (5_000.0 + radius * angle.sin()).to_int(0, 10_000) else panic("it's in the hall")
  Point { x, y }
}

fn largest_brief() -> Brief {
  performers = List.filled_by(4, i => Performer { name: long_name(i), at: on_circle(100.0, i, 4) })
  Brief {
    title: "The Rotunda",
    walls: List.filled_by(64, i => Wall {
      name: long_name(i),
      from: on_circle(5_000.0, i, 64),
      to: on_circle(5_000.0, i + 1, 64),
    }),
    seats: List.filled_by(300, i => Seat {
      name: long_name(i),
      at: on_circle(F64(200 + 4 * i), 7 * i, 100),
    }),
    program: List.filled(7, Evening { performers }),
    budget: 1_000_000_000,
    price_per_meter: Prices { reflector: 1, absorber: 1 },
    moves_per_day: 24,
    rehearsals_per_day: 10,
    limits: Limits { weak_below_db: 140, echo_after_ms: 0, echo_above_db: 0 },
  }
}

fn start_server() -> exec.Child {
  program = settings.program("PROGRAM") else panic("PROGRAM isn't set")
  options = exec.Start { output: :pipe, error: :inherit, overrides: exec.any_environment() }
  :started(server) = exec.start(program, options) else panic("the server didn't start")
  if Exec.stream(server, :output)?.next() is none { panic("the server didn't say that it's ready") }
  server
}

data Login is Json { token: Text }
data Hall is Json { id: Text, invitation: Text = "" }
data Score { contented_seats: Int, complaints: Int }
data Concert is Json { score: Score, seats: json.RawJson }
data Booking is Json { number: Int }
data Trial is Json { night: Int, panels: Map<Name, Panel> }

fn sign_up(name: Str) -> web.Client {
  url = settings.url("URL") else panic("URL isn't set")
  client = web.Client { site: web.site(url) }
  login = json.object().put("name", name).put("password", "a long password").finish()
  token = client.post_json<Login>("/join", login).token
  web.Client { ..client, auth: web.bearer_from_secret(copy token, url) }
}

fn wait_for(path: Url, player: web.Client, deadline: Moment) {
  while player.send(path, web.Request {}).status() != 200 {
    if Clock.now() > deadline { panic("it wasn't played in time") }
    _ = tasks.sleep(100ms)
  }
}

fn main() {
  var server = start_server()
  (mentor, player) = (sign_up("mia"), sign_up("ann"))
  first_concert = Clock.now() + 10s
  new_hall = json.object().put("brief", largest_brief()).put("first_concert", first_concert)
  hall = mentor.post_json<Hall>("/halls", new_hall.finish())
  _ = player.post_json<Hall>("/entries", json.object().put("invitation", hall.invitation).finish())
  var trial = Trial { night: 2, panels: Map() }
  for i in 0..24 {
    panel = Panel {
      kind: :reflector,
      from: on_circle(4_000.0, 4 * i, 96),
      to: on_circle(4_000.0, 4 * i + 1, 96),
    }

    put = web.Request { method: "PUT", body: :json(json.encode(panel)) }
    _ = player.request("/halls/{hall.id}/panels/{long_name(i)}", put)
    trial.panels[long_name(i)] = panel
  }

  wait_for("/halls/{hall.id}/concerts/1", player, first_concert + 1m)
  Console.print("The concert took {Clock.now() - first_concert}.")

  // The server is killed while most of these are waiting.
  for _ in 0..3 {
    _ = player.post_json<Booking>("/halls/{hall.id}/rehearsals", json.encode(trial))
  }

  _ = exec.stop(server, :kill, 0s)
  server = start_server()
  score = player.get_json<Concert>("/halls/{hall.id}/concerts/1").score
  if score != (Score { contented_seats: 0, complaints: 2_400 }) { panic("the score is {score}") }

  for number in 1..=3 {
    wait_for("/halls/{hall.id}/rehearsals/{number}", player, Clock.now() + 1m)
  }

  // An empty name asks for every seat.
  seats: List<Text> = ["", long_name(299)]
  for seat in seats {
    played = player.get_json<Concert>("/halls/{hall.id}/concerts/1?seat={seat}")
    rehearsed = player.get_json<Concert>("/halls/{hall.id}/rehearsals/3?seat={seat}")
    if rehearsed != played { panic("the rehearsal differs from the concert") }
  }

  _ = player.get("/halls/{hall.id}/rehearsals")
  _ = player.get("/halls/{hall.id}/rehearsals/3/plan.svg")
  _ = player.get("/halls")
  _ = player.get("/halls/{hall.id}")
  _ = player.get("/halls/{hall.id}/panels")
  _ = player.get("/halls/{hall.id}/plan.svg")
  _ = player.get("/halls/{hall.id}/concerts/1/plan.svg")
  _ = player.get("/halls/{hall.id}/standings")
  _ = player.request("/halls/{hall.id}/panels/{long_name(0)}", web.Request { method: "DELETE" })

  // A build puts that panel back, and outlasts a kill.
  _ = player.request("/halls/{hall.id}/rehearsals/3/build", web.Request { method: "POST" })
  _ = exec.stop(server, :kill, 0s)
  server = start_server()
  if player.get_json<Trial>("/halls/{hall.id}/panels") != trial { panic("it wasn't built") }

  _ = mentor.request("/halls/{hall.id}/invitation", web.Request { method: "POST" })
  _ = mentor.request("/halls/{hall.id}/players/ann", web.Request { method: "DELETE" })
  _ = mentor.request("/halls/{hall.id}", web.Request { method: "DELETE" })
  if exec.stop(server, :term, 10s) is not :exited(0) { panic("the server didn't stop cleanly") }
}

// The servers that scenes run, on a simulated network, disk and clock.
import error
import settings
import tasks
import server/http
import server/members
import server/saved_state
import server/saved_state_disk
import server/scenarios
import server/verbs { Verbs }
import ../access { Door }
import ../accounts
import ../concerts
import ../halls
import ../main
import ../panels
import ../refusals
import ../rehearsals
import ../standings
import ../state { database }

pub fn with_server(scene: fn()) { scenarios.run(main.main, scene) }

// In a scene, tracing takes no time and never runs out of memory, unless it's given such a trouble.
pub type Trouble = takes(Duration) | fails_for(Duration)

pub fn Trouble.hinder(self, queued_at: Moment) {
  match self {
    :takes(time) => _ = tasks.sleep(time)
    :fails_for(time) => if Clock.now() < queued_at + time { fail error.other("out of memory") }
  }
}

// Runs a server that can have trouble tracing, and has two routes that are just for tests. It draws
// no pictures and erases nothing.
pub fn with_test_server(
  each_concert: Trouble? = none,
  each_rehearsal: Trouble? = none,
  scene: fn(),
) {
  scenarios.run(() => {
    serve(each_concert, each_rehearsal) catch e { panic("the server didn't start: {e}") }
    0
  }, scene)
}

fn serve(each_concert: Trouble?, each_rehearsal: Trouble?) {
  with saved_state.Store = saved_state_disk.open(database),
      settings.Given = settings.give(Door { join_code: none }) {
    http.serve(
      "127.0.0.1",
      scenarios.port,
      http.Config {},
      request => members.identify_caller(request, database.members()),
      refusals.reply_to,
      router => add_routes(edit router, each_concert, each_rehearsal),
      store: database.upkeep(),
    )
  }
}

fn add_routes(edit router: http.Router<Text>, each_concert: Trouble?, each_rehearsal: Trouble?) {
  accounts.add_routes(edit router)
  halls.add_routes(edit router)
  panels.add_routes(edit router)
  standings.add_routes(edit router)
  match each_concert {
    some(trouble) => concerts.add_troubled_routes(edit router, trouble)
    none => concerts.add_routes(edit router)
  }

  match each_rehearsal {
    some(trouble) => rehearsals.add_troubled_routes(edit router, trouble)
    none => rehearsals.add_routes(edit router)
  }

  router.read("GET /echo/:name", echo)
  router.write("POST /halls/:id/older-data", rehearsals.save_older_data)
}

// Shows what a handler gets of a name in its path.
fn echo(_: http.Anyone, name: Str) -> http.Response { http.text(200, name) }

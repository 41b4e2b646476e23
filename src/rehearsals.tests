// What the test server needs from inside rehearsals.stet.
import server/rules
import ./diary { Diary }
import ./samples { layout_of, screen }
import ./scenes/servers { Trouble }

// The real routes and queue, with a tracer that has this trouble.
pub fn add_troubled_routes(edit router: http.Router<Text>, trouble: Trouble) {
  router.write("POST /halls/:id/rehearsals", ask)
  router.read("GET /halls/:id/rehearsals", list)
  router.read("GET /halls/:id/rehearsals/:number", show)
  router.background(() => {
    WaitingRehearsals {}.run(database, :one_peer, job => perform_with(trouble, job), save, options)
  })
}

fn perform_with(trouble: Trouble, job: jobs.Job<WaitingRehearsal>) -> Report? {
  trouble.hinder(job.added_at)
  perform(job)
}

// Saves a rehearsal of the screen under a name that's no longer allowed, as if it had been built.
pub fn save_older_data(caller: SignedIn<Text>, request: Request, id: Str) -> Response {
  layout = layout_of([(`.\screen`, screen.1)])
  database.change(rules.caller(caller), (state, tx) => {
    diary = Diary { rehearsals: [Rehearsal { day: 1, night: 1, layout, moves_needed: 1 }] }
    state.diaries.put((id, tx.user_id), Private(tx.user_id, diary))
    WaitingRehearsals {}.add(edit tx, id, WaitingRehearsal {
      hall: id,
      member: tx.user_id,
      number: 1,
    })
  })

  database.write(request, caller, (state, tx) => {
    plan = Plan { layouts: List.filled(7, layout) }
    _ = state.players.update((id, tx.user_id), player => player.plan = Private(tx.user_id, plan))
    tx.skip_proof()
    http.empty(204)
  })
}

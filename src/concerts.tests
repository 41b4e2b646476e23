// What the test server needs from inside concerts.stet.
import ./scenes/servers { Trouble }

// The real routes and queue, with a tracer that has this trouble.
pub fn add_troubled_routes(edit router: http.Router<Text>, trouble: Trouble) {
  router.read("GET /halls/:id/concerts/:night", show)
  router.background(() => jobs.when_due(database, s => s.halls.times(it => it.next_concert), begin))
  router.background(() => {
    Performances {}.run(
      database,
      :one_peer,
      job => perform_with(trouble, job),
      save,
      playing.options,
    )
  })
}

fn perform_with(trouble: Trouble, job: jobs.Job<Performance>) -> Report? {
  trouble.hinder(job.added_at)
  perform(job)
}

// What the jobs that play concerts and rehearsals have in common.
import cores
import error
import tasks
import server/jobs
import ./audience { Report }
import ./brief { Brief }
import ./layout { Layout }
import ./week { Night }

pub const options = jobs.Options {
  give_up: :not_ever,
  try_timeout: 10m,
  limits: tasks.Limits { cpu: :total(1m) },
}

// Tracing can take seconds, so it mustn't hold up the requests on its core.
pub fn play(brief: Brief, layout: Layout, night: Night) -> Report {
  report = cores.compute(() => audience.listen(brief, layout, night))
  report else fail error.new(503, "tracing was canceled")
}

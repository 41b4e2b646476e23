// Plays each night's concert for every player, and serves what the audience said.
import json { Json }
import server/http { Request, SignedIn }
import server/jobs
import server/private_rows { Private }
import server/saved_state { Tx }
import server/verbs { Verbs }
import ./access { Whose }
import ./audience { Report }
import ./brief { Brief }
import ./layout { Layout }
import ./playing
import ./reports { Focus, ReportView }
import ./state { State, database }
import ./week { Night }

pub fn add_routes(edit router: http.Router<Text>) {
  router.read("GET /halls/:id/concerts/:night", show)
  router.background(() => jobs.when_due(database, s => s.halls.times(it => it.next_concert), begin))
  router.background(() => Performances {}.run(database, :one_peer, perform, save, playing.options))
}

// One night's concert, among one player's panels.
data Performance { hall: Text, member: Text, night: Night }
Performance is Json { is_saved = true }

data Performances {}

Performances is jobs.Queue {
  name = "performances"
  Value = Performance
}

// Tracing is too slow for a change, so this only closes the night and queues the work.
fn begin(edit state: State, edit tx: Tx, hall_id: Str) {
  var hall = state.halls.get(hall_id) else panic("a hall that's due is there")
  if hall.week.next_concert() is some(due) and tx.now < due { panic("the clock was set back") }
  night = hall.week.begin_concert()
  state.halls.put(hall_id, hall)
  for ((_, member), player) in state.players.all().under(hall_id).to_list() {
    if player.first_night <= night {
      // Jobs' owners take turns, so a mentor with many halls doesn't hold up the others.
      Performances {}.add(edit tx, hall.mentor, Performance { hall: hall_id, member, night })
    }
  }
}

fn perform(job: jobs.Job<Performance>) -> Report? {
  // A concert is traced for the job's own night, in the setting that was read for it.
  claim before audience.listen(traced_brief, traced_layout, traced_night) {
    traced_night == job.value.night and any setting_for(_, performance) returned setting {
      performance == job.value and identical(setting, some((traced_brief, traced_layout)))
    }
  }

  night = job.value.night
  (brief, layout) = try setting_for(database.state(), job.value)
  playing.play(brief, layout, night)
}

// Returns none if the player or the hall has gone.
fn setting_for(state: State, performance: Performance) -> (Brief, Layout)? {
  spec key = (performance.hall, performance.member)
  claim if succeeds { (result is not none) == state.players.has(key) }
  claim if succeeds and result is some((brief, layout)) {
    state.halls.row(key.0)?.brief == brief and state.has_layout(key, performance.night, layout)
  }

  Performance { hall, member, night } = performance
  if not state.players.has((hall, member)) { return none }
  work = access.own_work(state, member, hall)
  (work.hall.brief, work.plan().on(night))
}

fn save(edit state: State, edit _tx: Tx, performance: Performance, traced: Report?) {
  spec key = (performance.hall, performance.member, performance.night)
  claim if traced is some(report) and state.players.has((key.0, key.1)) {
    state.has_report(key, report)
  }

  Performance { hall, member, night } = performance
  report = traced else return
  player = state.players.get((hall, member)) else return
  begun = state.halls.get(hall)?.week.concerts_begun else panic("players go with their hall")
  if not (player.first_night <= night <= begun) { panic("only `begin` queues a performance") }
  state.scores.insert((hall, member, night), report.score())
  state.reports.insert((hall, member, night), Private(member, report))
}

fn show(
  caller: SignedIn<Text>,
  request: Request,
  id: Str,
  night: Night,
  whose: Whose,
  focus: Focus,
) -> ReportView {
  claim before access.work(_, member_id, _, _) { member_id == caller.id }

  database.read(request, state => view_for(state, caller.id, id, night, whose, focus))
}

pub fn view_for(
  state: State,
  member_id: Str,
  id: Str,
  night: Night,
  whose: Whose,
  focus: Focus,
) -> ReportView {
  work = access.work(state, member_id, id, whose)
  reports.view_of(work.report(state, night), work.plan().on(night), night, work.hall.brief, focus)
}

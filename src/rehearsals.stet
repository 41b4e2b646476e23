// Lets a player try panels out before a concert, and serves what the audience said.
import error
import format { Flat }
import json { Json }
import server/http { Request, Response, SignedIn }
import server/jobs
import server/private_rows { Private }
import server/saved_state { Tx }
import server/store
import server/verbs { Verbs }
import ./access { Whose }
import ./audience { Report, Score }
import ./brief { Brief }
import ./diary { Rehearsal }
import ./layout { Panel, trial_layout }
import ./panel_names { ByPanelName }
import ./plan { Plan }
import ./playing
import ./refusals
import ./reports { Focus, ReportView }
import ./state { State, database }
import ./week { Night }

pub fn add_routes(edit router: http.Router<Text>) {
  router.write("POST /halls/:id/rehearsals", ask)
  router.read("GET /halls/:id/rehearsals", list)
  router.read("GET /halls/:id/rehearsals/:number", show)
  router.background(() => WaitingRehearsals {}.run(database, :one_peer, perform, save, options))
}

data WaitingRehearsal { hall: Text, member: Text, number: Int }
WaitingRehearsal is Json { is_saved = true }

// Rehearsals have a queue of their own and take one core, so that a concert never waits behind
// them.
data WaitingRehearsals {}

WaitingRehearsals is jobs.Queue {
  name = "rehearsals"
  Value = WaitingRehearsal
}

const options = jobs.Options { ..playing.options, max_concurrent: 1 }

data Trial is Json { night: Night?, panels: ByPanelName<Panel>? }

data Booking is Json { number: Int, night: Night, moves_needed: Int, rehearsals_left: Int }

fn ask(caller: SignedIn<Text>, request: Request, id: Str, trial: http.Later<Trial>) -> Response {
  database.write(request, caller, (state, tx) => {
    work = access.own_work(state, tx.user_id, id)
    (brief, today) = (work.hall.brief, work.hall.open_night(tx.now))
    rehearsal = rehearsal_for(trial.read(), today, work.plan(), brief)
    var diary = work.diary(state)
    number = diary.add(rehearsal, brief)
    state.diaries.put(work.key, Private(tx.user_id, diary))
    WaitingRehearsals {}.add(edit tx, work.hall.mentor, WaitingRehearsal {
      hall: id,
      member: tx.user_id,
      number,
    })

    http.json_of(201, Booking {
      number,
      night: rehearsal.night,
      moves_needed: rehearsal.moves_needed,
      rehearsals_left: diary.rehearsals_left(today, brief),
    })
  })
}

fn rehearsal_for(trial: Trial, today: Night, plan: Plan, brief: Brief) -> Rehearsal {
  claim if succeeds {
    result.day == today and result.night == (trial.night else today) >= today
  }

  claim if succeeds {
    result.layout.panels == (trial.panels else plan.layouts[today - 1].panels)
  }

  night = trial.night else today
  if night < today {
    fail error.conflict("that night's concert has begun", code: "night_over")
  }

  layout = match trial.panels {
    some(panels) => trial_layout(panels, brief) catch refusal { fail refusals.error_for(refusal) }
    none => plan.on(today)
  }

  Rehearsal { day: today, night, layout, moves_needed: layout.moves_since(plan.before(today)) }
}

fn perform(job: jobs.Job<WaitingRehearsal>) -> Report? {
  (brief, rehearsal) =
    try store.read_state(database.state(), state => setting_for(state, job.value))
  playing.play(brief, rehearsal.layout, rehearsal.night)
}

// Returns none if the player or the hall has gone.
fn setting_for(state: State, waiting: WaitingRehearsal) -> (Brief, Rehearsal)? {
  WaitingRehearsal { hall, member, number } = waiting
  if not state.players.has((hall, member)) { return none }
  work = access.own_work(state, member, hall)
  (work.hall.brief, work.diary(state).numbered(number) else panic("only `ask` queues a rehearsal"))
}

fn save(edit state: State, edit _tx: Tx, waiting: WaitingRehearsal, traced: Report?) {
  spec key = (waiting.hall, waiting.member, waiting.number)
  claim if succeeds and traced is some(report) and state.players.has((key.0, key.1)) {
    state.has_rehearsal_report(key, report)
  }

  WaitingRehearsal { hall, member, number } = waiting
  report = traced else return
  if not state.players.has((hall, member)) { return }
  var diary = access.own_work(state, member, hall).diary(state)
  diary.set_score(number, report.score())
  state.diaries.put((hall, member), Private(member, diary))
  state.rehearsal_reports.insert((hall, member, number), Private(member, report))
}

pub data Summary { number: Int, night: Night, moves_needed: Int, score: Score? }
pub Summary is Json { writes_null = true }

pub data DiaryView is Json { rehearsals_left: Int, rehearsals: List<Summary> }

fn list(caller: SignedIn<Text>, request: Request, id: Str, whose: Whose) -> DiaryView {
  claim before access.work(_, member_id, _, _) { member_id == caller.id }

  now = Clock.now()
  database.read(request, state => list_for(state, caller.id, id, whose, now))
}

pub fn list_for(state: State, member_id: Str, id: Str, whose: Whose, now: Moment) -> DiaryView {
  work = access.work(state, member_id, id, whose)
  diary = work.diary(state)
  DiaryView {
    rehearsals_left: diary.rehearsals_left(work.hall.week.open_night(now), work.hall.brief),
    rehearsals: List.filled_by(diary.rehearsals.size, i => {
      Rehearsal { night, moves_needed, score, .. } = diary.rehearsals[i]
      Summary { number: i + 1, night, moves_needed, score }
    }),
  }
}

pub data RehearsalView is Json { number: Int, report: Flat<ReportView> }

fn show(
  caller: SignedIn<Text>,
  request: Request,
  id: Str,
  number: Int,
  whose: Whose,
  focus: Focus,
) -> RehearsalView {
  claim before access.work(_, member_id, _, _) { member_id == caller.id }

  database.read(request, state => view_for(state, caller.id, id, number, whose, focus))
}

pub fn view_for(
  state: State,
  member_id: Str,
  id: Str,
  number: Int,
  whose: Whose,
  focus: Focus,
) -> RehearsalView {
  work = access.work(state, member_id, id, whose)
  (rehearsal, report) = work.played_rehearsal(state, number)
  view = reports.view_of(report, rehearsal.layout, rehearsal.night, work.hall.brief, focus)
  RehearsalView { number, report: Flat(view) }
}

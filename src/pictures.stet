// The routes that draw a floor plan.
import server/http { Request, Response, SignedIn }
import server/verbs { Verbs }
import ./access { Whose }
import ./brief { nights_in_week }
import ./diary { Rehearsal }
import ./drawing { Scene }
import ./layout { Layout }
import ./reports { Focus }
import ./state { State, database }
import ./week { Night }

pub fn add_routes(edit router: http.Router<Text>) {
  router.read("GET /halls/:id/plan.svg", coming_concert)
  router.read("GET /halls/:id/concerts/:night/plan.svg", past_concert)
  router.read("GET /halls/:id/rehearsals/:number/plan.svg", past_rehearsal)
}

fn coming_concert(caller: SignedIn<Text>, request: Request, id: Str, whose: Whose) -> Response {
  claim before access.work(_, member_id, _, _) { member_id == caller.id }

  now = Clock.now()
  database.read(request, state => svg(coming_scene(state, caller.id, id, whose, now)))
}

// A mentor who names no player gets the bare hall.
pub fn coming_scene(state: State, member_id: Str, id: Str, whose: Whose, now: Moment) -> Scene {
  who = access.participant(state, member_id, id)
  night: Night = who.hall.week.open_night(now) else nights_in_week
  is_bare = who.role is :mentor and whose.player is none
  layout = if is_bare {
    Layout {}
  } else {
    access.work(state, member_id, id, whose).plan().on(night)
  }

  Scene { brief: who.hall.brief, layout, night, reports: [] }
}

fn past_concert(
  caller: SignedIn<Text>,
  request: Request,
  id: Str,
  night: Night,
  whose: Whose,
  focus: Focus,
) -> Response {
  claim before access.work(_, member_id, _, _) { member_id == caller.id }

  database.read(request, state => svg(past_scene(state, caller.id, id, night, whose), focus))
}

pub fn past_scene(state: State, member_id: Str, id: Str, night: Night, whose: Whose) -> Scene {
  // It has that night's panels and performers, whatever has been moved since.
  claim if succeeds {
    result.night == night and any access.work(_, _, _, _) returned work {
      state.has_layout(work.key, night, result.layout)
    }
  }

  work = access.work(state, member_id, id, whose)
  reports = work.report(state, night).seats
  Scene { brief: work.hall.brief, layout: work.plan().on(night), night, reports }
}

fn past_rehearsal(
  caller: SignedIn<Text>,
  request: Request,
  id: Str,
  number: Int,
  whose: Whose,
  focus: Focus,
) -> Response {
  claim before access.work(_, member_id, _, _) { member_id == caller.id }

  database.read(request, state => {
    svg(rehearsal_scene(state, caller.id, id, number, whose), focus)
  })
}

pub fn rehearsal_scene(state: State, member_id: Str, id: Str, number: Int, whose: Whose) -> Scene {
  work = access.work(state, member_id, id, whose)
  (Rehearsal { layout, night, .. }, report) = work.played_rehearsal(state, number)
  Scene { brief: work.hall.brief, layout, night, reports: report.seats, rehearsal: number }
}

fn svg(scene: Scene, focus: Focus = Focus { seat: none }) -> Response {
  picture = drawing.floor_plan(scene, focus.index_in(scene.brief))
  http.bytes(200, "image/svg+xml", picture.xml().into_bytes())
}

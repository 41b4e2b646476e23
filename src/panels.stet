// The routes by which a player sees their panels, moves one, or builds a rehearsal in their place.
import json { Json }
import server/http { Later, Request, Response, SignedIn }
import server/private_rows { Private }
import server/verbs { Verbs }
import ./access { Whose, Work }
import ./brief { Brief, Name, nights_in_week }
import ./layout { Panel, Refusal }
import ./panel_names { PanelName }
import ./plan { Plan }
import ./refusals
import ./state { State, database }
import ./week { Night }

pub fn add_routes(edit router: http.Router<Text>) {
  router.read("GET /halls/:id/panels", show)
  router.write("PUT /halls/:id/panels/:name", put_up)
  router.write("DELETE /halls/:id/panels/:name", take_down)
  router.write("POST /halls/:id/rehearsals/:number/build", build)
}

pub data PanelsView is Json {
  night: Night,
  panels: Map<Name, Panel>,
  cost: Int,
  budget_left: Int,
  moves_left: Int,
}

fn view_of(plan: Plan, night: Night, brief: Brief) -> PanelsView {
  cost = plan.on(night).cost(brief.price_per_meter)
  PanelsView {
    night,
    panels: plan.on(night).panels,
    cost,
    budget_left: brief.budget - cost,
    moves_left: brief.moves_per_day - plan.moves_for(night),
  }
}

fn show(caller: SignedIn<Text>, request: Request, id: Str, whose: Whose) -> PanelsView {
  claim before access.work(_, member_id, _, _) { member_id == caller.id }

  now = Clock.now()
  database.read(request, state => view_for(state, caller.id, id, whose, now))
}

pub fn view_for(state: State, member_id: Str, id: Str, whose: Whose, now: Moment) -> PanelsView {
  work = access.work(state, member_id, id, whose)
  match work.hall.week.open_night(now) {
    some(night) => view_of(work.plan(), night, work.hall.brief)
    none => PanelsView { ..view_of(work.plan(), nights_in_week, work.hall.brief), moves_left: 0 }
  }
}

fn put_up(
  caller: SignedIn<Text>,
  request: Request,
  id: Str,
  name: Later<PanelName>,
  panel: Panel,
) -> Response {
  set_panel(caller, request, id, name, panel)
}

// Taking down a panel that isn't up changes nothing.
fn take_down(
  caller: SignedIn<Text>,
  request: Request,
  id: Str,
  name: Later<PanelName>,
) -> Response {
  set_panel(caller, request, id, name, none)
}

fn set_panel(
  caller: SignedIn<Text>,
  request: Request,
  id: Str,
  name: Later<PanelName>,
  panel: Panel?,
) -> Response {
  database.write(request, caller, (state, tx) => {
    work = access.own_work(state, tx.user_id, id)
    night = work.hall.open_night(tx.now)
    panel_name = panel_names.from_path(name)
    view = change_plan(edit state, work, night, plan => {
      plan.set_panel(night, panel_name, panel, work.hall.brief)
    })

    http.json_of(200, view)
  })
}

fn build(caller: SignedIn<Text>, request: Request, id: Str, number: Int) -> Response {
  database.write(request, caller, (state, tx) => {
    http.json_of(200, build_for(edit state, tx.user_id, id, number, tx.now))
  })
}

// A rehearsal's panels had room when it was accepted, and a brief never changes. But a rehearsal
// may take any number of moves, and an older one may have any names, so it can still be refused.
fn build_for(edit state: State, member_id: Str, id: Str, number: Int, now: Moment) -> PanelsView {
  spec key = (id, member_id)
  claim if succeeds { state.halls.row(id)?.week.open_night(now) == result.night }
  claim if succeeds {
    state.rehearsed_layout(key, number) is some(rehearsed)
      and result.panels == rehearsed.panels
      and every later in result.night..=nights_in_week { state.has_layout(key, later, rehearsed) }
  }

  // A refusal changes nothing, and a build changes nothing but the player's own entry.
  claim if fails { identical(state, old state) }
  claim identical(state, State { ..old state, players: state.players })
  claim state.players.differs_only_at((old state).players, key)

  work = access.own_work(state, member_id, id)
  night = work.hall.open_night(now)
  rehearsal = work.rehearsal(state, number)
  change_plan(edit state, work, night, plan => {
    plan.set_layout(night, rehearsal.layout, work.hall.brief)
  })
}

// Saves the change unless it's refused, and returns the panels that then stand on that night.
fn change_plan(
  edit state: State,
  work: Work,
  night: Night,
  change: fn(edit Plan) fails Refusal,
) -> PanelsView {
  var plan = work.plan()
  change(edit plan) catch refusal { fail refusals.error_for(refusal) }
  _ = state.players.update(work.key, player => player.plan = Private(work.key.1, plan))
  view_of(plan, night, work.hall.brief)
}

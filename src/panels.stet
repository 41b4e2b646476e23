// The routes by which a player sees and moves their panels.
import error
import json { Json }
import server/http { Request, Response, SignedIn }
import server/private_rows { Private }
import server/verbs { Verbs }
import ./access { Whose }
import ./brief { Brief, Name, nights_in_week }
import ./layout { Panel, Refusal }
import ./plan { Plan }
import ./state { State, database }
import ./week { Night }

pub fn add_routes(edit router: http.Router<Text>) {
  router.read("GET /halls/:id/panels", show)
  router.write("PUT /halls/:id/panels/:name", put_up)
  router.write("DELETE /halls/:id/panels/:name", take_down)
}

pub data PanelsView is Json {
  night: Night,
  panels: Map<Name, Panel>,
  cost: Int,
  budget_left: Int,
  moves_left: Int,
}

fn view_of(plan: Plan, night: Night, brief: Brief) -> PanelsView {
  cost = plan.on(night).cost(brief.price_per_meter)
  PanelsView {
    night,
    panels: plan.on(night).panels,
    cost,
    budget_left: brief.budget - cost,
    moves_left: brief.moves_per_day - plan.moves_for(night),
  }
}

fn show(caller: SignedIn<Text>, request: Request, id: Str, whose: Whose) -> PanelsView {
  claim before access.work(_, member_id, _, _) { member_id == caller.id }

  now = Clock.now()
  database.read(request, state => view_for(state, caller.id, id, whose, now))
}

pub fn view_for(state: State, member_id: Str, id: Str, whose: Whose, now: Moment) -> PanelsView {
  work = access.work(state, member_id, id, whose)
  match work.hall.week.open_night(now) {
    some(night) => view_of(work.plan(), night, work.hall.brief)
    none => PanelsView { ..view_of(work.plan(), nights_in_week, work.hall.brief), moves_left: 0 }
  }
}

fn put_up(caller: SignedIn<Text>, request: Request, id: Str, name: Name, panel: Panel) -> Response {
  set_panel(caller, request, id, name, panel)
}

// Taking down a panel that isn't up changes nothing.
fn take_down(caller: SignedIn<Text>, request: Request, id: Str, name: Name) -> Response {
  set_panel(caller, request, id, name, none)
}

fn set_panel(
  caller: SignedIn<Text>,
  request: Request,
  id: Str,
  name: Name,
  panel: Panel?,
) -> Response {
  database.write(request, caller, (state, tx) => {
    work = access.own_work(state, tx.user_id, id)
    night = work.hall.open_night(tx.now)
    var plan = work.plan()
    plan.set_panel(night, name, panel, work.hall.brief) catch refusal { fail error_for(refusal) }
    _ = state.players.update(work.key, player => player.plan = Private(tx.user_id, plan))
    http.json_of(200, view_of(plan, night, work.hall.brief))
  })
}

fn error_for(refusal: Refusal) -> error.Error {
  match refusal {
    :no_length => error.bad_request("the panel has no length")
    :touches_wall(wall) => in_the_way("the panel touches walls[{wall}]")
    :touches_panel => in_the_way("the panel touches another")
    :crowds_seat(seat) => in_the_way("the panel is within 50 cm of seats[{seat}]")
    :crowds_performer(night) =>
      in_the_way("the panel is within 50 cm of a performer in program[{night}]")
    :too_many_panels => error.conflict("you have 24 panels", code: "too_many_panels")
    :over_budget(cost) => error.conflict("your panels would cost {cost}", code: "over_budget")
    :out_of_moves => error.conflict("you've made your moves for this concert", code: "out_of_moves")
  }
}

fn in_the_way(take reason: error.Sentence) -> error.Error {
  error.conflict(reason, code: "in_the_way")
}

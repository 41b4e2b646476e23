// The routes that draw a floor plan.
import error
import markup
import server/http { Request, Response, SignedIn }
import server/verbs { Verbs }
import ./access { Whose }
import ./brief { nights_in_week }
import ./drawing
import ./layout { Layout }
import ./state { State, database }
import ./week { Night }

pub fn add_routes(edit router: http.Router<Text>) {
  router.read("GET /halls/:id/plan.svg", coming_concert)
  router.read("GET /halls/:id/concerts/:night/plan.svg", past_concert)
}

// A mentor who names no player gets the bare hall.
fn coming_concert(caller: SignedIn<Text>, request: Request, id: Str, whose: Whose) -> Response {
  now = Clock.now()
  database.read(request, state => {
    who = access.participant(state, caller.id, id)
    night: Night = who.hall.week.open_night(now) else nights_in_week
    is_bare = who.role is :mentor and whose.player is none
    layout = if is_bare {
      Layout {}
    } else {
      access.work(state, caller.id, id, whose).plan().on(night)
    }

    svg(drawing.floor_plan(who.hall.brief, layout, night, []))
  })
}

// ?seat=A1 shows the paths to just that seat.
pub data Focus is http.Query { seat: Text? }

fn past_concert(
  caller: SignedIn<Text>,
  request: Request,
  id: Str,
  night: Night,
  whose: Whose,
  focus: Focus,
) -> Response {
  database.read(request, state => svg(past_plan(state, caller.id, id, night, whose, focus)))
}

pub fn past_plan(
  state: State,
  member_id: Str,
  id: Str,
  night: Night,
  whose: Whose,
  focus: Focus,
) -> Html {
  // It's drawn with that night's panels and performers, whatever has been moved since.
  claim before drawing.floor_plan(_, layout, drawn_night, _) {
    drawn_night == night
      and any access.work(_, _, _, _) returned work { state.has_layout(work.key, night, layout) }
  }

  work = access.work(state, member_id, id, whose)
  seats = work.report(state, night).seats.filter(it => focus.seat is none or focus.seat == it.seat)
  if seats.is_empty() { fail error.new(404, "the hall has no such seat") }
  drawing.floor_plan(work.hall.brief, work.plan().on(night), night, seats)
}

fn svg(picture: Html) -> Response { http.bytes(200, "image/svg+xml", picture.xml().into_bytes()) }

// The routes by which a mentor sets a hall and says who may play, and players enter it.
import codec
import error
import json { Json }
import server/http { Created, Reply, Request, Response, SignedIn }
import server/private_rows { Private }
import server/verbs { Verbs }
import ./access { Participant, Role }
import ./brief { Brief, nights_in_week }
import ./plan { Plan }
import ./state { Hall, Player, database }
import ./week { Week }

pub fn add_routes(edit router: http.Router<Text>) {
  router.with(http.Options { max_body: 256 << 10 }, group => group.write("POST /halls", create))
  router.read("GET /halls", list)
  router.read("GET /halls/:id", show)
  router.write("DELETE /halls/:id", delete)
  router.write("POST /entries", enter)
  router.write("POST /halls/:id/invitation", replace_invitation)
  router.write("DELETE /halls/:id/players/:name", remove_player)
}

data HallView is Json {
  id: Text,
  role: Role,
  invitation: Text?,
  concerts: List<Moment>,
  brief: Brief,
}

fn view_for(who: Participant) -> HallView {
  concerts = List.filled_by(nights_in_week, i => who.hall.week.time_of(i + 1))
  HallView {
    id: who.hall_id,
    role: who.role,
    invitation: who.invitation(),
    concerts,
    brief: who.hall.brief,
  }
}

data NewHall is Json { brief: Brief, first_concert: Moment? }

fn create(caller: SignedIn<Text>, request: Request, new: NewHall) -> Response {
  if new.brief.flaw() is some(flaw) {
    fail error.with_field(error.bad_request("{flaw.reason}"), "brief.{flaw.field}")
  }

  database.write(request, caller, (state, tx) => {
    week = week_from(new.first_concert else (tx.now + 24h), tx.now)
    id = tx.new_id()
    invitation = new_invitation()
    state.halls.insert(id, Hall { mentor: tx.user_id, invitation, brief: new.brief, week })
    tx.mark_response_secret()
    Created(view_for(access.participant(state, tx.user_id, id))).respond()
  })
}

fn new_invitation() -> Text { codec.hex(Random.bytes(16)) }

fn week_from(first_concert: Moment, now: Moment) -> Week {
  if not (now < first_concert <= now + 24h * 366) {
    fail error.with_field(error.bad_request("must be in the coming year"), "first_concert")
  }

  Week { first_concert }
}

data HallSummary { id: Text, role: Role, title: Text }
data HallList is Json { halls: List<HallSummary> }

// The quotas in `State.rules` keep this list short enough to send whole.
fn list(caller: SignedIn<Text>, request: Request) -> HallList {
  database.read(request, state => {
    mentored = state.mentored_by(caller.id)
    entered = state.players.all_with_key(it => it.member, caller.id).keys().map(((id, _)) => id)
    halls = (mentored + entered).sorted().map(id => {
      who = access.participant(state, caller.id, id)
      HallSummary { id, role: who.role, title: who.hall.brief.title }
    })

    HallList { halls }
  })
}

fn show(caller: SignedIn<Text>, request: Request, id: Str) -> HallView {
  database.read(request, state => view_for(access.participant(state, caller.id, id)))
}

fn delete(caller: SignedIn<Text>, request: Request, id: Str) -> Response {
  database.write(request, caller, (state, tx) => {
    access.participant(state, tx.user_id, id).require_role(:mentor)
    state.remove_hall(edit tx, id)
    http.empty(204)
  })
}

type Invitation = Text where it.size <= 64
data NewEntry is Json { invitation: Invitation }

// Entering a hall a second time changes nothing.
fn enter(caller: SignedIn<Text>, request: Request, new: NewEntry) -> Response {
  database.write(request, caller, (state, tx) => {
    (id, hall) = access.invited_hall(state, tx.user_id, new.invitation)
    is_new = not state.players.has((id, tx.user_id))
    if is_new {
      member = tx.members.get(tx.user_id) else fail error.new(401)
      player = Player {
        name: member.name,
        first_night: hall.open_night(tx.now),
        plan: Private(tx.user_id, Plan {}),
      }

      state.players.insert((id, tx.user_id), player)
    }

    view = view_for(access.participant(state, tx.user_id, id))
    http.json_of(if is_new { 201 } else { 200 }, view)
  })
}

data InvitationView is Json { invitation: Text }

fn replace_invitation(caller: SignedIn<Text>, request: Request, id: Str) -> Response {
  database.write(request, caller, (state, tx) => {
    access.participant(state, tx.user_id, id).require_role(:mentor)
    invitation = new_invitation()
    _ = state.halls.update(id, hall => hall.invitation = invitation)
    tx.allow_when_full()
    tx.mark_response_secret()
    http.json_of(200, InvitationView { invitation })
  })
}

fn remove_player(caller: SignedIn<Text>, request: Request, id: Str, name: Str) -> Response {
  database.write(request, caller, (state, tx) => {
    key = access.participant(state, tx.user_id, id).player_named(state, name)
    state.expel(edit tx, key)
    tx.allow_when_full()

    // A repeat of one of their earlier writes would show them the hall again.
    tx.withhold_stored_responses(key.1)
    http.empty(204)
  })
}

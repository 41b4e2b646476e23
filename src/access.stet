// Who may see and do what. Handlers reach a hall only through these functions.
import error
import settings
import sha256
import server/http
import server/private_rows { Reader }
import ./audience { Report }
import ./diary { Diary, Rehearsal }
import ./plan { Plan }
import ./state { Hall, Player, PlayerKey, State }
import ./week { Night }

// Who may make an account. With no code, anyone may.
pub data Door { join_code: settings.Secret? }

pub fn Door.admit(self, request: http.Request) {
  claim if @join_code is some(code) {
    if succeeds {
      any http.Request.header_bytes(_, _) returned sent { (sent else []) == code.expose().bytes }
    }
  } else {
    succeeds
  }

  code = @join_code else return
  sent = request.header_bytes("join-code") else []
  if not sha256.constant_time_eq(code.expose(), sent) {
    fail error.forbidden("joining needs the right join-code header", code: "wrong_code")
  }
}

pub type Role = mentor | player

// A member who has a part in a hall.
pub check Participant {
  pub readonly id: Text,
  pub readonly role: Role,
  pub readonly hall_id: Text,
  pub readonly hall: Hall,
}

// Anyone who is neither the hall's mentor nor one of its players gets 404, as if it didn't exist.
pub fn participant(state: State, member_id: Str, hall_id: Str) -> Participant {
  claim succeeds == (is_mentor(state, member_id, hall_id) or is_player(state, member_id, hall_id))
  claim if succeeds {
    (result.role is :mentor) == is_mentor(state, member_id, hall_id)
  }

  hall = error.found(state.halls.get(hall_id))
  role: Role = if hall.mentor == member_id { :mentor } else { :player }
  if role is :player and not state.players.has((hall_id, member_id)) { fail error.not_found() }
  Participant { id: member_id, role, hall_id, hall }
}

spec fn is_mentor(state: State, member_id: Str, hall_id: Str) -> Bool {
  state.halls.row(hall_id) is some(hall) and hall.mentor == member_id
}

spec fn is_player(state: State, member_id: Str, hall_id: Str) -> Bool {
  state.halls.has(hall_id) and state.players.has((hall_id, member_id))
}

pub fn Participant.require_role(self, role: Role) {
  if @role != role {
    fail error.forbidden("only a {role} may do that", code: "wrong_role")
  }
}

// Only the mentor decides who is invited.
pub fn Participant.invitation(self) -> Text? {
  if @role is :mentor { @hall.invitation } else { none }
}

// Returns the hall that this invitation lets the member enter, and its id.
pub fn invited_hall(state: State, member_id: Str, invitation: Str) -> (Text, Hall) {
  // Only a hall's current invitation admits anyone.
  claim if succeeds { state.halls.row(result.0)?.invitation == invitation }

  (id, hall) = error.found(state.halls.find(it => it.invitation, invitation))
  if hall.mentor == member_id {
    fail error.forbidden("a mentor can't compete in their own hall", code: "wrong_role")
  }

  if state.removals.has((id, member_id)) {
    fail error.forbidden("the mentor has removed you from this hall", code: "removed")
  }

  (id, hall)
}

// Returns the key of the player whom the standings call `name`. Only the mentor may ask.
pub fn Participant.player_named(self, state: State, name: Str) -> PlayerKey {
  claim if succeeds {
    @role is :mentor and result.0 == @hall_id and is_named(state, @hall_id, result.1, name)
  }

  @require_role(:mentor)
  (@hall_id, error.found(member_named(state, @hall_id, name)))
}

// Leave to read one player's work in one hall.
pub check Work {
  pub readonly key: PlayerKey,
  pub readonly hall: Hall,
  player: Player,
  reader: Reader,
}

// A mentor says whose work they want to see, as in ?player=ann.
pub data Whose is http.Query { player: Text? }

// A player may read their own work, and a mentor that of anyone in their hall.
pub fn work(state: State, member_id: Str, hall_id: Str, whose: Whose) -> Work {
  claim if succeeds {
    result.key.0 == hall_id and result.reader.owner == result.key.1
  }

  claim if succeeds {
    result.key.1 == member_id or is_mentor(state, member_id, hall_id)
  }

  who = participant(state, member_id, hall_id)
  key: PlayerKey = match whose.player {
    some(name) => who.player_named(state, name)
    none => {
      who.require_role(:player)
      (hall_id, member_id)
    }
  }

  player = error.found(state.players.get(key))
  Work { key, hall: who.hall, player, reader: private_rows.read_as(key.1) }
}

// Names are unique, but a proof doesn't know that. Taking the lowest id lets privacy.stet show that
// the answer depends on the hall's names alone.
fn member_named(state: State, hall_id: Str, name: Str) -> Text? {
  claim if result is some(member) { is_named(state, hall_id, member, name) }
  claim every other: Text {
    if is_named(state, hall_id, other, name) { result is some(member) and member <= other }
  }

  players = state.players.all().under(hall_id).to_list()
  members = players.filter(((_, player)) => player.name == name).map((((_, member), _)) => member)
  prove every other: Text {
    if is_named(state, hall_id, other, name) { members.has(other) }
  } by {
    prove any row in players { row.0 == (hall_id, other) and row.1.name == name }
  }

  members.min()
}

spec fn is_named(state: State, hall_id: Str, member_id: Str, name: Str) -> Bool {
  state.players.row((hall_id, member_id)) is some(player) and player.name == name
}

pub fn own_work(state: State, member_id: Str, hall_id: Str) -> Work {
  work(state, member_id, hall_id, Whose { player: none })
}

pub fn Work.plan(self) -> Plan {
  @player.plan.read(@reader) else panic("a player owns their plan")
}

pub fn Work.report(self, state: State, night: Night) -> Report {
  if night < @player.first_night {
    fail error.new(404, "the player entered after that concert", code: "missed")
  }

  stored = state.reports.get((@key.0, @key.1, night))
    else fail error.new(404, "that concert hasn't been played yet", code: "not_yet")
  stored.read(@reader) else panic("a player owns their reports")
}

pub fn Work.diary(self, state: State) -> Diary {
  stored = state.diaries.get(@key) else return Diary {}
  stored.read(@reader) else panic("a player owns their diary")
}

pub fn Work.rehearsal(self, state: State, number: Int) -> Rehearsal {
  error.found(@diary(state).numbered(number))
}

pub fn Work.played_rehearsal(self, state: State, number: Int) -> (Rehearsal, Report) {
  rehearsal = @rehearsal(state, number)
  stored = state.rehearsal_reports.get((@key.0, @key.1, number))
    else fail error.new(404, "that rehearsal hasn't been played yet", code: "not_yet")
  (rehearsal, stored.read(@reader) else panic("a player owns their reports"))
}

// Who may see and do what. Handlers reach a hall only through these functions.
import error
import ./state { Hall, State }

pub type Role = mentor | player

// A member who has a part in a hall.
pub check Participant {
  pub readonly id: Text,
  pub readonly role: Role,
  pub readonly hall_id: Text,
  pub readonly hall: Hall,
}

// Anyone who is neither the hall's mentor nor one of its players gets 404, as if it didn't exist.
pub fn participant(state: State, member_id: Str, hall_id: Str) -> Participant {
  hall = error.found(state.halls.get(hall_id))
  role: Role = if hall.mentor == member_id { :mentor } else { :player }
  if role is :player and not state.players.has((hall_id, member_id)) { fail error.not_found() }
  Participant { id: member_id, role, hall_id, hall }
}

pub fn Participant.require_role(self, role: Role) {
  if @role != role {
    fail error.forbidden("only a {role} may do that", code: "wrong_role")
  }
}

// Only the mentor decides who is invited.
pub fn Participant.invitation(self) -> Text? {
  if @role is :mentor { @hall.invitation } else { none }
}

// Returns the hall that this invitation lets the member enter, and its id.
pub fn invited_hall(state: State, member_id: Str, invitation: Str) -> (Text, Hall) {
  (id, hall) = error.found(state.halls.find(it => it.invitation, invitation))
  if hall.mentor == member_id {
    fail error.forbidden("a mentor can't compete in their own hall", code: "wrong_role")
  }

  (id, hall)
}

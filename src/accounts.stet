// Signing up, logging in and leaving.
import error
import settings
import server/account
import server/http { Anyone, NoLimit, Request, Response, SignedIn }
import server/members
import server/saved_state { Tx }
import server/verbs { Verbs }
import ./access { Door }
import ./state { database, State }

pub fn add_routes(edit router: http.Router<Text>) {
  router.write("POST /logout", log_out)

  // These hash a password, so they get a longer time limit.
  router.with(members.slow, group => {
    group.write("POST /join", join)
    group.write("POST /login", log_in)
    group.write("DELETE /me", leave)
  })

  members.on_removed(edit router, database, clear_up)
}

// The library runs this as a member whose account has gone, and then erases their stored replies.
// `leave` has already deleted their rows, but an older server left that to this task, and may have
// stopped before it ran.
fn clear_up(edit state: State, edit tx: Tx, _member_id: Str) { state.remove_member(edit tx) }

// server/members limits the rate of these two itself.
fn join(_: Anyone<NoLimit>, request: Request) -> Response {
  claim before members.sign_up_by_name(_, _) { Door.admit returned _ }

  // This comes first, or the sign-up's 409 would tell a stranger which names are taken.
  door = settings.Given<Door>.get()
  door.admit(request)
  members.sign_up_by_name(request, database)
}

fn log_in(_: Anyone<NoLimit>, request: Request) -> Response {
  members.log_in_by_name(request, database)
}

fn log_out(caller: SignedIn<Text>, request: Request) -> Response {
  members.log_out(request, caller, database)
}

fn leave(caller: SignedIn<Text>, request: Request) -> Response {
  claim before members.remove_account(_, removed, _, _) {
    any members.confirm_password(_, by, _, _) returned _ { by.id == removed }
  }

  password = account.password_if_sent(request)
    else fail error.forbidden("deleting an account needs its password", code: "bad_password")
  members.confirm_password(request, caller, password, database)

  // This is all one change, so that nobody can enter a hall that's about to go. That's why the rows
  // aren't left to `clear_up`.
  database.write(request, caller, (state, tx) => {
    if state.mentored_by(tx.user_id).any(id => state.has_players(id)) {
      fail error.conflict(
        "you mentor halls that have players, so delete those halls first",
        code: "has_players",
      )
    }

    state.remove_member(edit tx)
    members.remove_account(edit tx, caller.id, members.as_self(), database)
    tx.allow_when_full()
    http.empty(204)
  })
}

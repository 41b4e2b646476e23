// A Hall for Every Seat: a weekly game in which players place acoustic panels in a mentor's hall,
// and hear from its audience after each night's concert. NOTES.md lists the rules that must always
// hold, and README.md says what checks each of them.

import cores
import settings
import system
import server/account
import server/auth
import server/config
import server/http
import server/jobs
import server/members
import server/private_rows
import server/saved_state
import server/saved_state_disk
import ./access
import ./accounts
import ./concerts
import ./erasing
import ./halls
import ./panels
import ./pictures
import ./privacy
import ./refusals
import ./rehearsals
import ./standings
import ./state { database }

// A player's work is only read after a check of who is asking, or by stored rules.
claim never uses private_rows.read_as except [access.work, state.State.rules]

// Only these ask for that check. A GET that's added here needs a case in privacy.stet too.
claim never uses access.work except [
  panels.show,
  panels.set_panel,
  panels.build,
  concerts.show,
  concerts.perform,
  rehearsals.ask,
  rehearsals.list,
  rehearsals.show,
  rehearsals.perform,
  rehearsals.save,
  pictures.coming_concert,
  pictures.past_concert,
  pictures.past_rehearsal,
]

// Every sign-up with a password goes through this, so no other route gets around the join code.
claim never uses account.sign_up_with_rules except [accounts.join]

// Every account that's deleted goes through this, which needs its password.
claim never uses members.remove_account except [accounts.leave]

// A hall only goes when its mentor deletes it by name, or by the function that spares its players.
claim never uses state.State.remove_hall except [halls.delete, state.State.remove_member]

fn add_routes(edit router: http.Router<Text>) {
  // A job is the only record that its work is owed, so no queue ever gives one up.
  claim before jobs.Queue.run(_, _, _, _, _, options) { options.give_up is :not_ever }
  claim before jobs.Queue.run_calls(_, _, _, _, options) { options.give_up is :not_ever }

  accounts.add_routes(edit router)
  halls.add_routes(edit router)
  panels.add_routes(edit router)
  concerts.add_routes(edit router)
  rehearsals.add_routes(edit router)
  standings.add_routes(edit router)
  pictures.add_routes(edit router)
  erasing.add_worker(edit router)
  router.health("/healthz", () => true)
}

fn sign_in(request: http.SignInRequest) -> auth.SignIn<Text> {
  members.identify_caller(request, database.members())
}

// HOSTS lists the names that the server answers to, and DATA is the folder for its data. If
// JOIN_CODE is set, nobody joins without it.
fn main() {
  system.private_file_modes()  // so that this machine's other users can't read what it saves
  host = settings.host("HOST") else "127.0.0.1"
  port = settings.port("PORT") else 8080
  door = access.Door { join_code: settings.secret("JOIN_CODE") }

  http_config = http.Config {
    max_body: 65_536,
    logged_params: ["id"],  // The log shows each write's :id, so it mustn't be a secret.
  }

  // Check the settings first, since opening the data may upgrade it, and that can't be undone.
  http_config.validate(host)
  with saved_state.Store = saved_state_disk.open(database), settings.Given = settings.give(door) {
    cores.each(config.core_count(port), _ => {
      http.serve(
        host,
        port,
        http_config,
        sign_in,
        refusals.reply_to,
        add_routes,
        store: database.upkeep(),
      )
    })
  }
}

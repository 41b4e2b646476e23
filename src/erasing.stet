// Deletes the reports and rehearsals of players who have gone. A hall's can be too large for one
// change, so each player's are deleted by a job. Nobody can read them meanwhile.
import json { Json }
import server/http
import server/jobs
import server/rules
import server/saved_state { Tx }
import ./state { PlayerKey, database }

data Leaver { hall: Text, member: Text }
Leaver is Json { is_saved = true }

data Erasures {}

Erasures is jobs.Queue {
  name = "erasures"
  Value = Leaver
}

pub fn queue(edit tx: Tx, key: PlayerKey) {
  (hall, member) = key
  Erasures {}.add(edit tx, hall, Leaver { hall, member })
}

pub fn add_worker(edit router: http.Router<Text>) {
  options = jobs.Options { give_up: :not_ever }
  router.background(() => Erasures {}.run_calls(database, :one_peer, erase, options))
}

// A week's rehearsals can be too large for one change too, so they go a few at a time.
fn erase(job: jobs.Job<Leaver>) {
  loop {
    is_done = database.change(rules.no_caller(), (state, _) => {
      key = (job.value.hall, job.value.member)
      if state.players.has(key) { panic("a player who has gone never comes back") }

      if not state.rehearsal_reports.remove_range(:under(key), limit: 5).is_empty() { return false }
      _ = state.reports.remove_range(:under(key))
      state.diaries.remove(key)
      true
    })

    if is_done { return }
  }
}

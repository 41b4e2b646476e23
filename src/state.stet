// The stored data, and the rules that every change to it has to pass.
import server/saved_state { Tx }
import server/store
import ./brief { Brief }

pub data Hall { mentor: Text, brief: Brief }

pub data HallIndexes { mentor: store.Index<Text> }

pub HallIndexes is store.Indexes<Text, Hall> {
  fn add_keys(edit self, _id: Text, hall: Hall) { @mentor.add(hall.mentor) }
}

pub type State { pub halls: store.Table<Text, Hall, store.InMemory, HallIndexes> = store.Table() }
pub State is store.Tables

pub const database = saved_state.Database<State>.new()

// Deletes what a removed member leaves behind. The library calls it as that member.
pub fn State.remove_member(edit self, edit tx: Tx, _member_id: Str) {
  State { halls: _ } = self  // A new table won't compile until it's listed here.
  for id in @halls.all_with_key(it => it.mentor, tx.user_id).keys() { @halls.remove(id) }
}

pub State is saved_state.Stored {
  keeps_members = true

  fn rules(before: State, after: State, edit tx: Tx) {
    State { halls } = after  // A new table won't compile until it's listed here.

    halls_are_fixed = halls.all_changes(before.halls, (_, was, now) => match (was, now) {
      (some(old_hall), some(new_hall)) => new_hall == old_hall
      (some(hall), none) | (none, some(hall)) => hall.mentor == tx.user_id
      (none, none) => true
    })

    tx.guard_rule("only its mentor sets or removes a hall, and nobody edits it", halls_are_fixed)

    tx.guard_rule(
      "a mentor has at most 100 halls",
      halls.count_by(it => it.mentor, tx.user_id) <= 100,
      message: "You have 100 halls. Delete one first.",
    )
  }
}

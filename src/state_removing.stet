// Takes halls, players and members out of the stored data.
part of state

pub fn State.remove_hall(edit self, edit tx: Tx, id: Str) {
  claim no_player_is_edited(old self, self) and scores_go_with_players(old self, self)
  claim if (old self).is_valid() { @is_valid() }
  claim @halls.differs_only_at(old @halls, id)
  claim every key: PlayerKey { key.0 == id or @players.has(key) == (old @players).has(key) }

  // A new table has to be listed here.
  State {
    halls: _,
    players: _,
    reports: _,
    scores: _,
    removals: _,
    diaries: _,
    rehearsal_reports: _,
  } = self

  for key in @players.all().under(id).keys() {
    invariant no_player_is_edited(old self, self) and scores_go_with_players(old self, self)

    @remove_player(edit tx, key)
  }

  _ = @removals.remove_range(:under(id))
  @halls.remove(id)
}

// Puts a player out of their hall for good.
pub fn State.expel(edit self, edit tx: Tx, key: PlayerKey) {
  claim @players.row(key) is none and @removals.row(key) is not none
  claim @players.differs_only_at(old @players, key)
  claim every concert: ConcertKey {
    @scores.row(concert)
      == if (concert.0, concert.1) == key { none } else { (old @scores).row(concert) }
  }

  @remove_player(edit tx, key)
  @removals.put(key, ())
}

fn State.remove_player(edit self, edit tx: Tx, key: PlayerKey) {
  @players.remove(key)
  _ = @scores.remove_range(:under(key))
  erasing.queue(edit tx, key)
}

// Deletes the entries of the member whom the change is made for, and their halls that have no
// players.
pub fn State.remove_member(edit self, edit tx: Tx) {
  claim no_player_is_edited(old self, self) and scores_go_with_players(old self, self)
  claim if (old self).is_valid() { @is_valid() }
  claim others_keep_their_work(old self, self, (old tx).user_id)

  for id in @mentored_by(tx.user_id) {
    invariant others_keep_their_work(old self, self, tx.user_id)

    if not @has_players(id) { @remove_hall(edit tx, id) }
  }

  for key in @players.all_with_key(it => it.member, tx.user_id).keys() {
    invariant others_keep_their_work(old self, self, tx.user_id)

    @remove_player(edit tx, key)
  }
}

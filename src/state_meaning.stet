// The terms in which claims and proved rules speak of the stored data. None of this is built.
part of state

// Each player is in a hall, owns their plan, and is within the budget and the moves on every night.
spec fn State.is_valid(self) -> Bool {
  every key: PlayerKey {
    if @players.row(key) is some(player) {
      @halls.row(key.0) is some(hall)
        and player.plan.read(private_rows.read_as(key.1)) is some(plan)
        and plan.is_fair(hall.brief)
    }
  }
}

pub proof fn new_state_is_valid() { claim State {}.is_valid() }

// No player is given a panel that they can't move or take down.
spec fn names_stay_usable(before: State, after: State) -> Bool {
  every key: PlayerKey {
    before.has_unusable_name(key) or not after.has_unusable_name(key)
  }
}

spec fn State.has_unusable_name(self, key: PlayerKey) -> Bool {
  @players.row(key) is some(player)
    and player.plan.read(private_rows.read_as(key.1)) is some(plan)
    and not plan.has_usable_names()
}

// Whether that player's stored plan has this layout on this night.
pub spec fn State.has_layout(self, key: PlayerKey, night: Night, layout: Layout) -> Bool {
  @players.row(key) is some(player)
    and player.plan.read(private_rows.read_as(key.1)) is some(plan)
    and identical(layout, plan.layouts[night - 1])
}

// Whether this report is stored as its player's own, along with its score.
pub spec fn State.has_report(self, key: ConcertKey, report: Report) -> Bool {
  @reports.row(key) is some(stored)
    and stored.read(private_rows.read_as(key.1)) == report
    and @scores.row(key) == report.score()
}

// The layout of that player's stored rehearsal, if they have one with this number.
pub spec fn State.rehearsed_layout(self, key: PlayerKey, number: Int) -> Layout? {
  diary = try @diaries.row(key)
  diary.read(private_rows.read_as(key.1))?.rehearsals.get(number - 1)?.layout
}

// Whether this rehearsal's report is stored as its player's own, with its score in their diary.
pub spec fn State.has_rehearsal_report(self, key: RehearsalKey, report: Report) -> Bool {
  reader = private_rows.read_as(key.1)
  @rehearsal_reports.row(key) is some(stored)
    and stored.read(reader) == report
    and @diaries.row((key.0, key.1)) is some(diary)
    and diary.read(reader)?.rehearsals.get(key.2 - 1)?.score == report.score()
}

spec fn no_player_is_edited(before: State, after: State) -> Bool {
  every key: PlayerKey {
    after.players.row(key) is none or identical(after.players.row(key), before.players.row(key))
  }
}

spec fn scores_go_with_players(before: State, after: State) -> Bool {
  every key: ConcertKey {
    after.scores.row(key) == before.scores.row(key)
      or (after.scores.row(key) is none and after.players.row((key.0, key.1)) is none)
  }
}

// Each keeps their entry and its hall. By `State.rules`, the rest of their work then stays too.
spec fn others_keep_their_work(before: State, after: State, member_id: Str) -> Bool {
  every key: PlayerKey {
    if key.1 != member_id and before.players.has(key) {
      after.players.has(key) and identical(after.halls.row(key.0), before.halls.row(key.0))
    }
  }
}

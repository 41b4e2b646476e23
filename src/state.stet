// The stored data.
part state_meaning, state_removing, state_rules

import error
import server/private_rows { Private, Reader }
import server/saved_state { Tx }
import server/store
import ./audience { Report, Score }
import ./brief { Brief }
import ./diary { Diary }
import ./erasing
import ./layout { Layout }
import ./plan { Plan }
import ./week { Night, Week }

pub data Hall { mentor: Text, invitation: Text, brief: Brief, week: Week }

// Fails once the week is over.
pub fn Hall.open_night(self, now: Moment) -> Night {
  @week.open_night(now) else fail error.conflict("the last concert has begun", code: "week_over")
}

pub data HallIndexes {
  mentor: store.Index<Text>,
  invitation: store.Index<Text>,
  next_concert: store.Due,
}

pub HallIndexes is store.Indexes<Text, Hall> {
  fn add_keys(edit self, _id: Text, hall: Hall) {
    @mentor.add(hall.mentor)
    @invitation.add_unique(hall.invitation)
    @next_concert.add(hall.week.next_concert())
  }
}

// `first_night` is the first concert that began after they entered.
pub data Player { name: Text, first_night: Night, plan: Private<Plan> }

// A hall's id and a member's.
pub type PlayerKey = (Text, Text)

pub data PlayerIndexes { member: store.Index<Text> }

pub PlayerIndexes is store.Indexes<PlayerKey, Player> {
  fn add_keys(edit self, key: PlayerKey, _player: Player) { @member.add(key.1) }
}

// A hall's id, a member's and a night.
pub type ConcertKey = (Text, Text, Night)

// A hall's id, a member's and a rehearsal's number.
pub type RehearsalKey = (Text, Text, Int)

pub type State {
  pub halls: store.Table<Text, Hall, store.InMemory, HallIndexes> = store.Table(),
  pub players: store.Table<PlayerKey, Player, store.InMemory, PlayerIndexes> = store.Table(),
  pub reports: store.Table<ConcertKey, Private<Report>, store.OnDisk> = store.Table(),
  pub scores: store.Table<ConcertKey, Score> = store.Table(),

  // Those whom a hall's mentor has removed. They're kept for as long as the hall is.
  pub removals: store.Table<PlayerKey, ()> = store.Table(),

  // A player who hasn't rehearsed has no diary.
  pub diaries: store.Table<PlayerKey, Private<Diary>, store.OnDisk> = store.Table(),
  pub rehearsal_reports: store.Table<RehearsalKey, Private<Report>, store.OnDisk> = store.Table(),
}

pub State is store.Tables

pub const database = saved_state.Database<State>.new()

pub fn State.mentored_by(self, member_id: Str) -> List<Text> {
  @halls.all_with_key(it => it.mentor, member_id).keys()
}

pub fn State.has_players(self, hall_id: Str) -> Bool { @players.count_under(hall_id) > 0 }

// The stored data, and the rules that every change to it has to pass.
import error
import server/private_rows { Private, Reader }
import server/saved_state { Tx }
import server/store
import ./audience { Report, Score }
import ./brief { Brief }
import ./diary { Diary }
import ./erasing
import ./layout { Layout }
import ./plan { Plan }
import ./week { Night, Week }

pub data Hall { mentor: Text, invitation: Text, brief: Brief, week: Week }

// Fails once the week is over.
pub fn Hall.open_night(self, now: Moment) -> Night {
  @week.open_night(now) else fail error.conflict("the last concert has begun", code: "week_over")
}

pub data HallIndexes {
  mentor: store.Index<Text>,
  invitation: store.Index<Text>,
  next_concert: store.Due,
}

pub HallIndexes is store.Indexes<Text, Hall> {
  fn add_keys(edit self, _id: Text, hall: Hall) {
    @mentor.add(hall.mentor)
    @invitation.add_unique(hall.invitation)
    @next_concert.add(hall.week.next_concert())
  }
}

// `first_night` is the first concert that began after they entered.
pub data Player { name: Text, first_night: Night, plan: Private<Plan> }

// A hall's id and a member's.
pub type PlayerKey = (Text, Text)

pub data PlayerIndexes { member: store.Index<Text> }

pub PlayerIndexes is store.Indexes<PlayerKey, Player> {
  fn add_keys(edit self, key: PlayerKey, _player: Player) { @member.add(key.1) }
}

// A hall's id, a member's and a night.
pub type ConcertKey = (Text, Text, Night)

// A hall's id, a member's and a rehearsal's number.
pub type RehearsalKey = (Text, Text, Int)

pub type State {
  pub halls: store.Table<Text, Hall, store.InMemory, HallIndexes> = store.Table(),
  pub players: store.Table<PlayerKey, Player, store.InMemory, PlayerIndexes> = store.Table(),
  pub reports: store.Table<ConcertKey, Private<Report>, store.OnDisk> = store.Table(),
  pub scores: store.Table<ConcertKey, Score> = store.Table(),

  // Those whom a hall's mentor has removed. They're kept for as long as the hall is.
  pub removals: store.Table<PlayerKey, ()> = store.Table(),

  // A player who hasn't rehearsed has no diary.
  pub diaries: store.Table<PlayerKey, Private<Diary>, store.OnDisk> = store.Table(),
  pub rehearsal_reports: store.Table<RehearsalKey, Private<Report>, store.OnDisk> = store.Table(),
}

pub State is store.Tables

pub const database = saved_state.Database<State>.new()

pub fn State.remove_hall(edit self, edit tx: Tx, id: Str) {
  claim no_player_is_edited(old self, self) and scores_go_with_players(old self, self)
  claim if (old self).is_valid() { @is_valid() }
  claim @halls.differs_only_at(old @halls, id)
  claim every key: PlayerKey { key.0 == id or @players.has(key) == (old @players).has(key) }

  // A new table has to be listed here.
  State {
    halls: _,
    players: _,
    reports: _,
    scores: _,
    removals: _,
    diaries: _,
    rehearsal_reports: _,
  } = self

  for key in @players.all().under(id).keys() {
    invariant no_player_is_edited(old self, self) and scores_go_with_players(old self, self)

    @remove_player(edit tx, key)
  }

  _ = @removals.remove_range(:under(id))
  @halls.remove(id)
}

// Puts a player out of their hall for good.
pub fn State.expel(edit self, edit tx: Tx, key: PlayerKey) {
  claim @players.row(key) is none and @removals.row(key) is not none
  claim @players.differs_only_at(old @players, key)
  claim every concert: ConcertKey {
    @scores.row(concert)
      == if (concert.0, concert.1) == key { none } else { (old @scores).row(concert) }
  }

  @remove_player(edit tx, key)
  @removals.put(key, ())
}

fn State.remove_player(edit self, edit tx: Tx, key: PlayerKey) {
  @players.remove(key)
  _ = @scores.remove_range(:under(key))
  erasing.queue(edit tx, key)
}

pub fn State.mentored_by(self, member_id: Str) -> List<Text> {
  @halls.all_with_key(it => it.mentor, member_id).keys()
}

pub fn State.has_players(self, hall_id: Str) -> Bool { @players.count_under(hall_id) > 0 }

// Deletes a member's entries, and their halls that have no players. It's called as that member.
pub fn State.remove_member(edit self, edit tx: Tx, _member_id: Str) {
  claim no_player_is_edited(old self, self) and scores_go_with_players(old self, self)
  claim if (old self).is_valid() { @is_valid() }
  claim others_keep_their_work(old self, self, (old tx).user_id)

  for id in @mentored_by(tx.user_id) {
    invariant others_keep_their_work(old self, self, tx.user_id)

    if not @has_players(id) { @remove_hall(edit tx, id) }
  }

  for key in @players.all_with_key(it => it.member, tx.user_id).keys() {
    invariant others_keep_their_work(old self, self, tx.user_id)

    @remove_player(edit tx, key)
  }
}

// Whether that player's stored plan has this layout on this night.
pub spec fn State.has_layout(self, key: PlayerKey, night: Night, layout: Layout) -> Bool {
  @players.row(key) is some(player)
    and player.plan.read(private_rows.read_as(key.1)) is some(plan)
    and identical(layout, plan.layouts[night - 1])
}

// Whether this report is stored as its player's own, along with its score.
pub spec fn State.has_report(self, key: ConcertKey, report: Report) -> Bool {
  @reports.row(key) is some(stored)
    and stored.read(private_rows.read_as(key.1)) == report
    and @scores.row(key) == report.score()
}

// The layout of that player's stored rehearsal, if they have one with this number.
pub spec fn State.rehearsed_layout(self, key: PlayerKey, number: Int) -> Layout? {
  diary = try @diaries.row(key)
  diary.read(private_rows.read_as(key.1))?.rehearsals.get(number - 1)?.layout
}

// Whether this rehearsal's report is stored as its player's own, with its score in their diary.
pub spec fn State.has_rehearsal_report(self, key: RehearsalKey, report: Report) -> Bool {
  reader = private_rows.read_as(key.1)
  @rehearsal_reports.row(key) is some(stored)
    and stored.read(reader) == report
    and @diaries.row((key.0, key.1)) is some(diary)
    and diary.read(reader)?.rehearsals.get(key.2 - 1)?.score == report.score()
}

spec fn no_player_is_edited(before: State, after: State) -> Bool {
  every key: PlayerKey {
    after.players.row(key) is none or identical(after.players.row(key), before.players.row(key))
  }
}

spec fn scores_go_with_players(before: State, after: State) -> Bool {
  every key: ConcertKey {
    after.scores.row(key) == before.scores.row(key)
      or (after.scores.row(key) is none and after.players.row((key.0, key.1)) is none)
  }
}

// Each keeps their entry and its hall. By `State.rules`, the rest of their work then stays too.
spec fn others_keep_their_work(before: State, after: State, member_id: Str) -> Bool {
  every key: PlayerKey {
    if key.1 != member_id and before.players.has(key) {
      after.players.has(key) and identical(after.halls.row(key.0), before.halls.row(key.0))
    }
  }
}

pub State is saved_state.Stored {
  keeps_members = true
  keeps_jobs = true

  fn rules(before: State, after: State, edit tx: Tx) {
    // A new table has to be listed here.
    State {
      halls: _,
      players: _,
      reports: _,
      scores: _,
      removals: _,
      diaries: _,
      rehearsal_reports: _,
    } = after

    guard_halls(before, after, edit tx)
    guard_players(before, after, edit tx)
    guard_removals(before, after, edit tx)
    guard_reports(before, after, edit tx)
    guard_rehearsals(before, after, edit tx)

    // A plan starts bare, so it keeps to the budget and the moves unless an edit takes it past
    // them.
    reader = private_rows.read_as(tx.user_id)
    within_budget = all_plan_edits(before, after, reader, (hall, old_plan, plan) => {
      plan.is_within_budget(hall.brief) or not old_plan.is_within_budget(hall.brief)
    })

    kept_budget = tx.keeps_rule("a player's panels cost no more than the budget", within_budget)
    proved require kept_budget

    within_moves = all_plan_edits(before, after, reader, (hall, old_plan, plan) => {
      plan.is_within_moves(hall.brief) or not old_plan.is_within_moves(hall.brief)
    })

    kept_moves = tx.keeps_rule("a player makes no more moves in a day than allowed", within_moves)
    proved require kept_moves

    past_is_fixed = all_plan_edits(before, after, reader, (hall, old_plan, plan) => {
      plan.agrees_before(old_plan, hall.week.open_night(tx.now))
    })

    kept_past = tx.keeps_rule("a night's panels are fixed once its concert begins", past_is_fixed)
    proved require kept_past

    if not tx.skips_proof {
      proved require if before.is_valid() { after.is_valid() }
      proved require names_stay_usable(before, after)
    }
  }
}

// Each player is in a hall, owns their plan, and is within the budget and the moves on every night.
spec fn State.is_valid(self) -> Bool {
  every key: PlayerKey {
    if @players.row(key) is some(player) {
      @halls.row(key.0) is some(hall)
        and player.plan.read(private_rows.read_as(key.1)) is some(plan)
        and plan.is_fair(hall.brief)
    }
  }
}

pub proof fn new_state_is_valid() { claim State {}.is_valid() }

// No player is given a panel that they can't move or take down.
spec fn names_stay_usable(before: State, after: State) -> Bool {
  every key: PlayerKey {
    before.has_unusable_name(key) or not after.has_unusable_name(key)
  }
}

spec fn State.has_unusable_name(self, key: PlayerKey) -> Bool {
  @players.row(key) is some(player)
    and player.plan.read(private_rows.read_as(key.1)) is some(plan)
    and not plan.has_usable_names()
}

fn guard_halls(before: State, after: State, edit tx: Tx) {
  halls_are_fixed = after.halls.all_changes(before.halls, (_, was, now) => match (was, now) {
    (some(old_hall), some(new_hall)) => new_hall == old_hall
      or begins_a_concert(old_hall, new_hall, tx.now)
      or (old_hall.mentor == tx.user_id
        and new_hall == Hall { ..old_hall, invitation: new_hall.invitation })
    (some(hall), none) | (none, some(hall)) => hall.mentor == tx.user_id
    (none, none) => true
  })

  kept_halls = tx.keeps_rule(
    "only its mentor sets or removes a hall, and they only edit its invitation",
    halls_are_fixed,
  )
  proved require kept_halls

  tx.guard_rule(
    "a mentor has at most 100 halls",
    after.halls.count_by(it => it.mentor, tx.user_id) <= 100,
    message: "You have 100 halls. Delete one first.",
  )
}

fn begins_a_concert(was: Hall, now: Hall, time: Moment) -> Bool {
  was.week.next_concert() is some(due)
    and due <= time
    and now
      == Hall { ..was, week: Week { ..was.week, concerts_begun: was.week.concerts_begun + 1 } }
}

fn guard_players(before: State, after: State, edit tx: Tx) {
  own_choice = after.players.all_changes(before.players, ((hall_id, member), _, now) => {
    hall = after.halls.get(hall_id) else return now is none
    member == tx.user_id
      or (now is none and hall.mentor == tx.user_id and after.removals.has((hall_id, member)))
  })

  kept_choice = tx.keeps_rule(
    "players come and go by themselves, go with their hall, or are removed by its mentor",
    own_choice,
  )
  proved require kept_choice

  has_room = after.players.all_changes(before.players, ((hall_id, _), _, _) => {
    after.players.count_under(hall_id) <= 50
  })

  tx.guard_rule("a hall has at most 50 players", has_room, message: "This hall has 50 players.")

  tx.guard_rule(
    "a member plays in at most 1,000 halls",
    after.players.count_by(it => it.member, tx.user_id) <= 1_000,
    message: "You have entered 1,000 halls.",
  )
}

fn guard_removals(before: State, after: State, edit tx: Tx) {
  removals_stay = after.removals.all_changes(before.removals, (key, _, now) => {
    hall = after.halls.get(key.0) else return now is none
    now is not none and hall.mentor == tx.user_id and not after.players.has(key)
  })

  kept_removals =
    tx.keeps_rule("only its mentor removes a hall's player, and that's final", removals_stay)
  proved require kept_removals

  stays_out = after.players.all_changes(before.players, (key, was, _) => {
    was is not none or not after.removals.has(key)
  })

  kept_out = tx.keeps_rule("a removed player never gets back in", stays_out)
  proved require kept_out
}

// Tests the plan of each player who was added or edited, as it was and as it is.
fn all_plan_edits(
  before: State,
  after: State,
  reader: Reader,
  rule: fn(Hall, Plan, Plan) -> Bool,
) -> Bool {
  after.players.all_changes(before.players, ((hall_id, _), was, now) => {
    player = now else return true
    hall = after.halls.get(hall_id) else return false
    plan = player.plan.read(reader) else return false
    old_player = was else return rule(hall, Plan {}, plan)
    old_player.plan.read(reader) is some(old_plan) and rule(hall, old_plan, plan)
  })
}

fn guard_reports(before: State, after: State, edit tx: Tx) {
  reports_are_fixed = after.reports.all_changes(before.reports, (key, was, now) => {
    is_fixed_record(after, key, was is not none, now is not none)
  })

  kept_reports = tx.keeps_rule(
    "a concert is reported once it has begun, and the report stays",
    reports_are_fixed,
  )
  proved require kept_reports

  scores_are_fixed = after.scores.all_changes(before.scores, (key, was, now) => {
    is_fixed_record(after, key, was is not none, now is not none)
  })

  kept_scores =
    tx.keeps_rule("a concert is scored once it has begun, and the score stays", scores_are_fixed)
  proved require kept_scores
}

// A record of a concert may be added after it has begun, and removed after its player has gone.
fn is_fixed_record(after: State, key: ConcertKey, existed: Bool, exists: Bool) -> Bool {
  (hall_id, member, night) = key
  player = after.players.get((hall_id, member)) else return not exists
  hall = after.halls.get(hall_id) else return false
  not existed and player.first_night <= night <= hall.week.concerts_begun
}

fn guard_rehearsals(before: State, after: State, edit tx: Tx) {
  rehearsals_stay = all_diary_edits(before, after, (_, _, was, diary) => diary.keeps(was))
  kept_rehearsals =
    tx.keeps_rule("a rehearsal never changes, and stays while its player does", rehearsals_stay)
  proved require kept_rehearsals

  within_allowance = all_diary_edits(before, after, (hall, member, was, diary) => {
    diary.is_allowed_after(was, hall.week.open_night(tx.now), hall.brief)
      and (member == tx.user_id or diary.rehearsals.size <= was.rehearsals.size)
  })

  kept_allowance =
    tx.keeps_rule("only a player uses their rehearsals, and no more than allowed", within_allowance)
  proved require kept_allowance

  is_rehearsing = not after.diaries.all_changes(before.diaries, (_, _, now) => now is none)
  game_is_untouched = after.halls.all_changes(before.halls, (_, _, _) => false)
    and after.players.all_changes(before.players, (_, _, _) => false)
    and after.reports.all_changes(before.reports, (_, _, _) => false)
    and after.scores.all_changes(before.scores, (_, _, _) => false)
  kept_game =
    tx.keeps_rule("rehearsing changes nothing else", not is_rehearsing or game_is_untouched)
  proved require kept_game

  reports_stay = after.rehearsal_reports.all_changes(before.rehearsal_reports, (key, was, now) => {
    if after.players.has((key.0, key.1)) { was is none } else { now is none }
  })

  kept_reports = tx.keeps_rule("a rehearsal's report stays while its player does", reports_stay)
  proved require kept_reports
}

// Tests each diary that changed, as it was and as it is. One whose player has gone may only go too.
fn all_diary_edits(
  before: State,
  after: State,
  rule: fn(Hall, Text, Diary, Diary) -> Bool,
) -> Bool {
  after.diaries.all_changes(before.diaries, ((hall_id, member), was, now) => {
    if not after.players.has((hall_id, member)) { return now is none }
    hall = after.halls.get(hall_id) else return false
    reader = private_rows.read_as(member)
    diary = now?.read(reader) else return false
    stored = was else return rule(hall, member, Diary {}, diary)
    stored.read(reader) is some(old_diary) and rule(hall, member, old_diary, diary)
  })
}

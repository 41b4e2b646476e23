// The rules that every change to the stored data has to pass. state.tests breaks each on purpose.
part of state

pub State is saved_state.Stored {
  keeps_members = true
  keeps_jobs = true

  fn rules(before: State, after: State, edit tx: Tx) {
    // A new table has to be listed here.
    State {
      halls: _,
      players: _,
      reports: _,
      scores: _,
      removals: _,
      diaries: _,
      rehearsal_reports: _,
    } = after

    guard_halls(before, after, edit tx)
    guard_players(before, after, edit tx)
    guard_removals(before, after, edit tx)
    guard_reports(before, after, edit tx)
    guard_rehearsals(before, after, edit tx)
    guard_plans(before, after, edit tx)

    // These two are only proved, and can't be checked as a change runs. A test that saves older
    // data has to break one, so it calls `skip_proof`, which package.stet forbids in the program.
    // `keeps_rule` makes the same exception by itself.
    if not tx.skips_proof {
      proved require if before.is_valid() { after.is_valid() }
      proved require names_stay_usable(before, after)
    }
  }
}

fn guard_halls(before: State, after: State, edit tx: Tx) {
  halls_are_fixed = after.halls.all_changes(before.halls, (_, was, now) => match (was, now) {
    (some(old_hall), some(new_hall)) => new_hall == old_hall
      or begins_a_concert(old_hall, new_hall, tx.now)
      or (old_hall.mentor == tx.user_id
        and new_hall == Hall { ..old_hall, invitation: new_hall.invitation })
    (some(hall), none) | (none, some(hall)) => hall.mentor == tx.user_id
    (none, none) => true
  })

  kept_halls = tx.keeps_rule(
    "only its mentor sets or removes a hall, and they only edit its invitation",
    halls_are_fixed,
  )
  proved require kept_halls

  tx.guard_rule(
    "a mentor has at most 100 halls",
    after.halls.count_by(it => it.mentor, tx.user_id) <= 100,
    message: "You have 100 halls. Delete one first.",
  )
}

fn begins_a_concert(was: Hall, now: Hall, time: Moment) -> Bool {
  was.week.next_concert() is some(due)
    and due <= time
    and now
      == Hall { ..was, week: Week { ..was.week, concerts_begun: was.week.concerts_begun + 1 } }
}

fn guard_players(before: State, after: State, edit tx: Tx) {
  own_choice = after.players.all_changes(before.players, ((hall_id, member), _, now) => {
    hall = after.halls.get(hall_id) else return now is none
    member == tx.user_id
      or (now is none and hall.mentor == tx.user_id and after.removals.has((hall_id, member)))
  })

  kept_choice = tx.keeps_rule(
    "players come and go by themselves, go with their hall, or are removed by its mentor",
    own_choice,
  )
  proved require kept_choice

  has_room = after.players.all_changes(before.players, ((hall_id, _), _, _) => {
    after.players.count_under(hall_id) <= 50
  })

  tx.guard_rule("a hall has at most 50 players", has_room, message: "This hall has 50 players.")

  tx.guard_rule(
    "a member plays in at most 1,000 halls",
    after.players.count_by(it => it.member, tx.user_id) <= 1_000,
    message: "You have entered 1,000 halls.",
  )
}

fn guard_removals(before: State, after: State, edit tx: Tx) {
  removals_stay = after.removals.all_changes(before.removals, (key, _, now) => {
    hall = after.halls.get(key.0) else return now is none
    now is not none and hall.mentor == tx.user_id and not after.players.has(key)
  })

  kept_removals =
    tx.keeps_rule("only its mentor removes a hall's player, and that's final", removals_stay)
  proved require kept_removals

  stays_out = after.players.all_changes(before.players, (key, was, _) => {
    was is not none or not after.removals.has(key)
  })

  kept_out = tx.keeps_rule("a removed player never gets back in", stays_out)
  proved require kept_out
}

fn guard_reports(before: State, after: State, edit tx: Tx) {
  reports_are_fixed = after.reports.all_changes(before.reports, (key, was, now) => {
    is_fixed_record(after, key, was is not none, now is not none)
  })

  kept_reports = tx.keeps_rule(
    "a concert is reported once it has begun, and the report stays",
    reports_are_fixed,
  )
  proved require kept_reports

  scores_are_fixed = after.scores.all_changes(before.scores, (key, was, now) => {
    is_fixed_record(after, key, was is not none, now is not none)
  })

  kept_scores =
    tx.keeps_rule("a concert is scored once it has begun, and the score stays", scores_are_fixed)
  proved require kept_scores
}

// A record of a concert may be added after it has begun, and removed after its player has gone.
fn is_fixed_record(after: State, key: ConcertKey, existed: Bool, exists: Bool) -> Bool {
  (hall_id, member, night) = key
  player = after.players.get((hall_id, member)) else return not exists
  hall = after.halls.get(hall_id) else return false
  not existed and player.first_night <= night <= hall.week.concerts_begun
}

fn guard_rehearsals(before: State, after: State, edit tx: Tx) {
  rehearsals_stay = all_diary_edits(before, after, (_, _, was, diary) => diary.keeps(was))
  kept_rehearsals =
    tx.keeps_rule("a rehearsal never changes, and stays while its player does", rehearsals_stay)
  proved require kept_rehearsals

  within_allowance = all_diary_edits(before, after, (hall, member, was, diary) => {
    diary.is_allowed_after(was, hall.week.open_night(tx.now), hall.brief)
      and (member == tx.user_id or diary.rehearsals.size <= was.rehearsals.size)
  })

  kept_allowance =
    tx.keeps_rule("only a player uses their rehearsals, and no more than allowed", within_allowance)
  proved require kept_allowance

  is_rehearsing = not after.diaries.all_changes(before.diaries, (_, _, now) => now is none)
  game_is_untouched = after.halls.all_changes(before.halls, (_, _, _) => false)
    and after.players.all_changes(before.players, (_, _, _) => false)
    and after.reports.all_changes(before.reports, (_, _, _) => false)
    and after.scores.all_changes(before.scores, (_, _, _) => false)
  kept_game =
    tx.keeps_rule("rehearsing changes nothing else", not is_rehearsing or game_is_untouched)
  proved require kept_game

  reports_stay = after.rehearsal_reports.all_changes(before.rehearsal_reports, (key, was, now) => {
    if after.players.has((key.0, key.1)) { was is none } else { now is none }
  })

  kept_reports = tx.keeps_rule("a rehearsal's report stays while its player does", reports_stay)
  proved require kept_reports
}

// Tests each diary that changed, as it was and as it is. One whose player has gone may only go too.
fn all_diary_edits(
  before: State,
  after: State,
  rule: fn(Hall, Text, Diary, Diary) -> Bool,
) -> Bool {
  after.diaries.all_changes(before.diaries, ((hall_id, member), was, now) => {
    if not after.players.has((hall_id, member)) { return now is none }
    hall = after.halls.get(hall_id) else return false
    reader = private_rows.read_as(member)
    diary = now?.read(reader) else return false
    stored = was else return rule(hall, member, Diary {}, diary)
    stored.read(reader) is some(old_diary) and rule(hall, member, old_diary, diary)
  })
}

// A plan starts bare, so it keeps to the budget and the moves unless an edit takes it past them.
fn guard_plans(before: State, after: State, edit tx: Tx) {
  reader = private_rows.read_as(tx.user_id)
  within_budget = all_plan_edits(before, after, reader, (hall, old_plan, plan) => {
    plan.is_within_budget(hall.brief) or not old_plan.is_within_budget(hall.brief)
  })

  kept_budget = tx.keeps_rule("a player's panels cost no more than the budget", within_budget)
  proved require kept_budget

  within_moves = all_plan_edits(before, after, reader, (hall, old_plan, plan) => {
    plan.is_within_moves(hall.brief) or not old_plan.is_within_moves(hall.brief)
  })

  kept_moves = tx.keeps_rule("a player makes no more moves in a day than allowed", within_moves)
  proved require kept_moves

  past_is_fixed = all_plan_edits(before, after, reader, (hall, old_plan, plan) => {
    plan.agrees_before(old_plan, hall.week.open_night(tx.now))
  })

  kept_past = tx.keeps_rule("a night's panels are fixed once its concert begins", past_is_fixed)
  proved require kept_past
}

// Tests the plan of each player who was added or edited, as it was and as it is.
fn all_plan_edits(
  before: State,
  after: State,
  reader: Reader,
  rule: fn(Hall, Plan, Plan) -> Bool,
) -> Bool {
  after.players.all_changes(before.players, ((hall_id, _), was, now) => {
    player = now else return true
    hall = after.halls.get(hall_id) else return false
    plan = player.plan.read(reader) else return false
    old_player = was else return rule(hall, Plan {}, plan)
    old_player.plan.read(reader) is some(old_plan) and rule(hall, old_plan, plan)
  })
}

// Proves that the replies which show panels, complaints or rehearsals give away nothing of a
// rival's. Nothing calls this code.
import error
import server/private_rows { Private }
import ./access { Whose }
import ./audience { Report }
import ./concerts
import ./diary { Diary }
import ./drawing { Scene }
import ./panels { PanelsView }
import ./pictures
import ./plan { Plan }
import ./rehearsals { DiaryView, RehearsalView }
import ./reports { Focus, ReportView }
import ./state { ConcertKey, PlayerKey, RehearsalKey, State }
import ./week { Night }

// Each GET that opens a player's work. A claim in main.stet lists their handlers.
pub type Page =
  | panels(now: Moment)
  | coming_plan(now: Moment)
  | concert(Night, Focus)
  | past_plan(Night)
  | diary(now: Moment)
  | rehearsal(number: Int, focus: Focus)
  | rehearsal_plan(number: Int)

pub data Get { member_id: Text, hall_id: Text, whose: Whose, page: Page }

type Outcome =
  | panels(PanelsView)
  | concert(ReportView)
  | diary(DiaryView)
  | rehearsal(RehearsalView)
  | picture(Scene)
  | refused(error.Error)

fn reply_to(state: State, get: Get) -> Outcome {
  Get { member_id, hall_id, whose, page } = get
  match page {
    :panels(now) => :panels(panels.view_for(state, member_id, hall_id, whose, now))
    :coming_plan(now) => :picture(pictures.coming_scene(state, member_id, hall_id, whose, now))
    :concert(night, focus) =>
      :concert(concerts.view_for(state, member_id, hall_id, night, whose, focus))
    :past_plan(night) => :picture(pictures.past_scene(state, member_id, hall_id, night, whose))
    :diary(now) => :diary(rehearsals.list_for(state, member_id, hall_id, whose, now))
    :rehearsal(number, focus) =>
      :rehearsal(rehearsals.view_for(state, member_id, hall_id, number, whose, focus))
    :rehearsal_plan(number) =>
      :picture(pictures.rehearsal_scene(state, member_id, hall_id, number, whose))
  }
}

fn outcome_of(state: State, get: Get) -> Outcome {
  reply_to(state, get) catch refusal { :refused(refusal) }
}

// This doesn't use access.stet, or a mistake there would change the rule along with the code.
fn is_entitled(state: State, member_id: Str, key: PlayerKey) -> Bool {
  member_id == key.1 or state.halls.get(key.0)?.mentor == member_id
}

// Changing a player's panels makes no difference to anyone but them and the hall's mentor, even in
// a refusal.
pub fn panels_are_hidden(
  edit state: State,
  get: Get,
  key: PlayerKey,
  other: Plan,
) -> ProofOnly<Bool> fails nothing {
  // Taking one kind of request at a time keeps the search short.
  claim result by {
    cases get.page
    cases get.whose.player
    cases get.hall_id == key.0
  }

  if is_entitled(state, get.member_id, key) { return proof_only(true) }
  before = outcome_of(state, get)
  _ = state.players.update(key, player => player.plan = Private(key.1, other))
  after = outcome_of(state, get)
  proof_only(identical(before, after))
}

// Nor does adding or changing a report of theirs.
pub fn complaints_are_hidden(
  edit state: State,
  get: Get,
  key: ConcertKey,
  other: Report,
) -> ProofOnly<Bool> fails nothing {
  claim result by {
    cases get.page
    cases get.whose.player
  }

  if is_entitled(state, get.member_id, (key.0, key.1)) { return proof_only(true) }
  before = outcome_of(state, get)
  state.reports.put(key, Private(key.1, other))
  after = outcome_of(state, get)
  proof_only(identical(before, after))
}

// Nor does any change to their rehearsals, or to what was said at one.
pub fn rehearsals_are_hidden(
  edit state: State,
  get: Get,
  key: RehearsalKey,
  diary: Diary,
  report: Report?,
) -> ProofOnly<Bool> fails nothing {
  // It's proved without these too, but the search then takes minutes.
  claim result by {
    cases get.page
    cases get.whose.player
    cases report
  }

  if is_entitled(state, get.member_id, (key.0, key.1)) { return proof_only(true) }
  before = outcome_of(state, get)
  state.diaries.put((key.0, key.1), Private(key.1, diary))
  if report is some(it) { state.rehearsal_reports.put(key, Private(key.1, it)) }
  after = outcome_of(state, get)
  proof_only(identical(before, after))
}

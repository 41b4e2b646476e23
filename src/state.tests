// These tests break each rule in `State.rules` on purpose. The routes never do, so nothing else
// would notice if a rule were weakened or removed.
import ./samples { small_brief }

fn mias_hall() -> Hall { Hall { mentor: "mia", brief: small_brief() } }

fn sample_state() -> State {
  var state = State {}
  state.halls.insert("h", mias_hall())
  state
}

// Returns whether the rules let `user_id` make this edit to the sample state.
fn is_allowed(user_id: Str, make_edit: fn(edit State)) -> Bool {
  before = sample_state()
  var after = copy before, tx = saved_state.fake_tx(user_id, Moment.epoch())
  make_edit(edit after)
  saved_state.run_rules(before, after, edit tx)
  tx.broken_rule is none
}

test "only its mentor sets or removes a hall, and nobody edits it" {
  expect is_allowed("mia", state => state.halls.remove("h"))
  expect not is_allowed("bo", state => state.halls.remove("h"))
  expect not is_allowed("bo", state => state.halls.insert("other", mias_hall()))
  expect not is_allowed("mia", state => _ = state.halls.update("h", it => it.brief.budget = 1))
}

test "a mentor has at most 100 halls" {
  expect is_allowed("mia", state => for i in 1..100 { state.halls.insert("{i}", mias_hall()) })
  expect not is_allowed("mia", state => for i in 0..100 { state.halls.insert("{i}", mias_hall()) })
}

test "a removed mentor's halls are deleted, and nobody else's are" {
  var state = sample_state(), tx = saved_state.fake_tx("mia", Moment.epoch())
  state.halls.insert("other", Hall { ..mias_hall(), mentor: "max" })
  state.remove_member(edit tx, "mia")
  expect state.halls.all().keys() == ["other"]
}

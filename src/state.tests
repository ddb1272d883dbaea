// These tests break each rule in `State.rules` on purpose. The routes never do, so nothing else
// would notice if a rule were weakened or removed.
import ./samples

fn with_staff() -> State {
  var state = State {}
  state.duties.put("ann", :author)
  state.duties.put("rita", :reviewer)
  state
}

fn is_allowed(before: State, user_id: Str, make_edit: fn(edit State)) -> Bool {
  role = if user_id == "admin" { admin_role } else { 0 }
  var after = copy before, tx = saved_state.fake_tx(user_id, Moment.epoch(), role)
  make_edit(edit after)
  saved_state.run_rules(before, after, edit tx)
  tx.broken_rule is none
}

test "an admin gives a duty, and it never changes" {
  expect is_allowed(with_staff(), "admin", state => state.duties.put("bo", :author))
  expect not is_allowed(with_staff(), "ann", state => state.duties.put("bo", :author))
  expect not is_allowed(with_staff(), "admin", state => state.duties.put("ann", :reviewer))
  expect not is_allowed(with_staff(), "admin", state => state.duties.remove("ann"))
}

test "only an author sets a carrier, and none is removed" {
  var before = with_staff()
  expect is_allowed(before, "ann", state => state.carriers.put("acme", samples.carrier()))
  expect not is_allowed(before, "rita", state => state.carriers.put("acme", samples.carrier()))
  before.carriers.put("acme", samples.carrier())
  expect not is_allowed(before, "ann", state => state.carriers.remove("acme"))
}

// These tests break each rule in `State.rules` on purpose, since the routes never do.

fn is_allowed(before: State, user_id: Str, make_edit: fn(edit State)) -> Bool {
  var after = copy before, tx = saved_state.fake_tx(user_id, Moment.epoch())
  make_edit(edit after)
  saved_state.run_rules(before, after, edit tx)
  tx.broken_rule is none
}

test "people can't give themselves a duty" {
  expect not is_allowed(State {}, "ann", state => state.duties.put("ann", [:engineer]))
}

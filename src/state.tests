// These tests break each rule in `State.rules` on purpose. The routes never do, so nothing else
// would notice if a rule were weakened or removed.

fn is_allowed(before: State, user_id: Str, role: Role, make_edit: fn(edit State)) -> Bool {
  var after = copy before, tx = saved_state.fake_tx(user_id, Moment.epoch(), role.rank)
  make_edit(edit after)
  saved_state.run_rules(before, after, edit tx)
  tx.broken_rule is none
}

test "only a teacher changes an assignment" {
  role = each(Role.all)
  week = Assignment { title: "Week 1" }
  expect is_allowed(State {}, "x", role, state => state.assignments.put("a", week))
    == (role == :teacher)
}

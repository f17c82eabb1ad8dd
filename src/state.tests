// These tests break each rule in `State.rules` on purpose. The routes never do, so nothing else
// would notice if a rule were weakened or removed.
import ./samples { quiz_kit }

fn is_allowed(before: State, user_id: Str, role: Role, make_edit: fn(edit State)) -> Bool {
  var after = copy before, tx = saved_state.fake_tx(user_id, Moment.epoch(), role.rank)
  make_edit(edit after)
  saved_state.run_rules(before, after, edit tx)
  tx.broken_rule is none
}

test "only a teacher changes an assignment" {
  role = each(Role.all)
  week = Assignment { title: "Week 1", missing: 0 }
  expect is_allowed(State {}, "x", role, state => state.assignments.put("a", week))
    == (role == :teacher)
}

test "a starter kit never changes" {
  var before = State {}
  before.kits.put("a", quiz_kit())
  expect is_allowed(before, "x", :teacher, state => state.kits.put("b", quiz_kit()))
  expect not is_allowed(before, "x", :teacher, state => state.kits.remove("a"))
  expect not is_allowed(before, "x", :teacher, state => state.kits.put("a", Kit {
    ..quiz_kit(),
    ignore: [],
  }))
}

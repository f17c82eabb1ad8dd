// These tests break each rule in `State.rules` on purpose. The routes never do, so nothing else
// would notice if a rule were weakened or removed.
import ./samples { quiz_kit }

fn is_allowed(before: State, user_id: Str, role: Role, make_edit: fn(edit State)) -> Bool {
  var after = copy before, tx = saved_state.fake_tx(user_id, Moment.epoch(), role.rank)
  make_edit(edit after)
  saved_state.run_rules(before, after, edit tx)
  tx.broken_rule is none
}

test "only a teacher changes an assignment" {
  role = each(Role.all)
  week = Assignment { title: "Week 1", missing: 0 }
  expect is_allowed(State {}, "x", role, state => state.assignments.put("a", week))
    == (role == :teacher)
}

test "only a teacher changes an extension, even a member's own" {
  role = each(Role.all)
  own = Private("x", Extension { due: Moment.epoch() })
  expect is_allowed(State {}, "x", role, state => state.extensions.put(("a", "x"), own))
    == (role == :teacher)
}

test "a starter kit never changes" {
  var before = State {}
  before.kits.put("a", quiz_kit())
  expect is_allowed(before, "x", :teacher, state => state.kits.put("b", quiz_kit()))
  expect not is_allowed(before, "x", :teacher, state => state.kits.remove("a"))
  expect not is_allowed(before, "x", :teacher, state => state.kits.put("a", Kit {
    ..quiz_kit(),
    ignore: [],
  }))
}

fn omars(stage: submission.Stage) -> Private<Submission> {
  Private("omar", Submission { assignment: "a", started_at: Moment.epoch(), stage, weight: 0 })
}

fn omars_project(root: Str) -> Private<Project> {
  Private("omar", plan.make(quiz_kit(), [], root).project)
}

test "only its student changes a submission" {
  var before = State {}
  before.submissions.put("s", omars(:choosing_root))
  (user, role) = each(("omar", Role.student), ("huda", Role.student), ("rania", Role.teacher))
  kind = each(0..6)
  allowed = is_allowed(before, user, role, state => match kind {
    0 => state.submissions.remove("s")
    1 => state.submissions.put("s", omars(:uploading(1)))
    2 => state.submissions.put("t", omars(:choosing_root))
    3 => state.questions.put("s", Private("omar", Question { listed: [], choices: [] }))
    4 => state.projects.put("s", omars_project(""))
    else => state.left_out.put("s", Private("omar", List<LeftOut>()))
  })

  expect allowed == (user == "omar")
}

test "a submission's files are never edited" {
  var before = State {}
  before.projects.put("s", omars_project("a/"))
  before.left_out.put("s", Private("omar", [LeftOut { path: "b", size: 1, reason: :outside_root }]))
  expect not is_allowed(
    before,
    "omar",
    :student,
    state => state.projects.put("s", omars_project("b/")),
  )
  expect not is_allowed(
    before,
    "omar",
    :student,
    state => state.left_out.put("s", Private("omar", List<LeftOut>())),
  )
}

test "a submission that's handed in is never edited" {
  var before = State {}
  before.submissions.put("s", omars(:handed_in(Moment.epoch())))
  stage = each(submission.Stage.uploading(1), submission.Stage.handed_in(Moment.epoch() + 1s))
  expect not is_allowed(before, "omar", :student, state => state.submissions.put("s", omars(stage)))
}

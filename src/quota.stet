// How much one student may store. A submission is charged for its files before they arrive, so that
// nobody pays to upload half of a project and is then refused.
import error
import ./access { Viewer }
import ./listing { Content }
import ./plan { Plan }
import ./state { State }
import ./submission { Question }

const max_submissions = 500
const max_bytes = 1 << 30

// A rough charge for keeping one line of a listing.
fn line_weight(path: Str) -> Size { path.size + 128 }

pub fn question_weight(question: Question) -> Size {
  question.listed.sum(file => line_weight(file.path))
    + question.choices.sum(choice => line_weight(choice.root))
}

pub fn plan_weight(made: Plan, to_send: [Content]) -> Size {
  made.project.files.sum(file => line_weight(file.path))
    + made.project.removed.sum(file => line_weight(file.path))
    + made.left_out.sum(file => line_weight(file.path))
    + to_send.sum(content => content.size)
}

// Call this in a change, after it has saved a submission.
pub fn enforce(state: State, viewer: Viewer) {
  rows = state.submissions.all_with_key(it => it.student, viewer.student()).values()
  if rows.size > max_submissions or rows.sum(row => viewer.open(some(row)).weight) > max_bytes {
    fail error.forbidden(
      "you've stored too much, so withdraw an old submission",
      code: "over_quota",
    )
  }
}

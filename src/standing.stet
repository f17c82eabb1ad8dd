// Where one member stands in an assignment. None of this is stored, so today's deadline decides.
import ./access { Viewer }
import ./deadline { Attempt, Deadline }
import ./state { State }
import ./submission { Submission }

// Returns the member's own deadline, with any extension.
pub fn deadline_of(state: State, member: Viewer, assignment: Str) -> Deadline? {
  usual = try state.assignments.get(assignment)?.deadline
  extension = state.extensions.get((assignment, member.student())) else return usual
  Deadline { ..usual, due: max(usual.due, member.open(some(extension)).due) }
}

// Returns none if this attempt of the member's hasn't been handed in.
pub fn is_late(state: State, member: Viewer, attempt: Submission) -> Bool? {
  deadline.is_late(attempt, deadline_of(state, member, attempt.assignment))
}

pub fn attempts_of(state: State, member: Viewer, assignment: Str) -> List<Attempt> {
  var attempts = List<Attempt>()
  for id in state.submissions.all_with_key(it => it.student, member.student()).keys() {
    submission = member.open(state.submissions.get(id))
    if submission.assignment == assignment { attempts.push(Attempt { id, submission }) }
  }

  attempts
}

// Whether this is the member's attempt that counts, and their deadline has passed.
pub fn must_stay(state: State, member: Viewer, id: Str, now: Moment) -> Bool {
  assignment = member.open(state.submissions.get(id)).assignment
  own = deadline_of(state, member, assignment) else return false
  now > own.due and deadline.which_counts(attempts_of(state, member, assignment), own)?.id == id
}

// Where one member stands in an assignment. None of this is stored, so today's deadline decides.
import ./access { Viewer }
import ./deadline { Deadline }
import ./state { State }
import ./submission { Submission }

// Returns the member's own deadline, with any extension.
pub fn deadline_of(state: State, member: Viewer, assignment: Str) -> Deadline? {
  usual = try state.assignments.get(assignment)?.deadline
  extension = state.extensions.get((assignment, member.student())) else return usual
  Deadline { ..usual, due: max(usual.due, member.open(some(extension)).due) }
}

// Returns none if this attempt of the member's hasn't been handed in.
pub fn is_late(state: State, member: Viewer, attempt: Submission) -> Bool? {
  deadline.is_late(attempt, deadline_of(state, member, attempt.assignment))
}

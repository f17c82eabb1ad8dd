// Where one member stands in an assignment. None of this is stored, so today's deadline decides.
import ./access { Viewer }
import ./deadline { Deadline }
import ./state { State }

// Returns the member's own deadline, with any extension.
pub fn deadline_of(state: State, member: Viewer, assignment: Str) -> Deadline? {
  usual = try state.assignments.get(assignment)?.deadline
  extension = state.extensions.get((assignment, member.student())) else return usual
  Deadline { ..usual, due: max(usual.due, member.open(some(extension)).due) }
}

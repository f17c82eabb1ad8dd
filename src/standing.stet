// Where one member stands in an assignment. None of this is stored, so today's deadline decides.
import ./access { opened, Viewer }
import ./deadline { Attempt, Deadline }
import ./state { State }
import ./submission { Submission }

pub spec fn stored_deadline(state: State, member: Str, assignment: Str) -> Deadline? {
  usual = state.assignments.row(assignment)?.deadline else return none
  if opened(state.extensions.row((assignment, member))) is some(extension)
      and extension.due > usual.due {
    Deadline { due: extension.due, grace_minutes: usual.grace_minutes }
  } else {
    usual
  }
}

// Returns the member's own deadline, with any extension.
pub fn deadline_of(state: State, member: Viewer, assignment: Str) -> Deadline? {
  claim if succeeds {
    result == stored_deadline(state, member.student(), assignment)
  }

  usual = try state.assignments.get(assignment)?.deadline
  extension = state.extensions.get((assignment, member.student())) else return usual
  Deadline { ..usual, due: max(usual.due, member.open(some(extension)).due) }
}

// Returns none if this attempt of the member's hasn't been handed in.
pub fn is_late(state: State, member: Viewer, attempt: Submission) -> Bool? {
  deadline.is_late(attempt, deadline_of(state, member, attempt.assignment))
}

// Returns the attempt with this id, if it's this member's and for this assignment.
pub spec fn stored_attempt(state: State, member: Str, assignment: Str, id: Text) -> Attempt? {
  submission = opened(state.submissions.row(id)) else return none
  if state.submissions.row(id)?.owner != member or submission.assignment != assignment {
    return none
  }

  Attempt { id, submission }
}

pub fn attempts_of(state: State, member: Viewer, assignment: Str) -> List<Attempt> {
  claim if succeeds {
    every found in result {
      stored_attempt(state, member.student(), assignment, found.id) == found
    }
  }

  claim if succeeds {
    every id: Text {
      if stored_attempt(state, member.student(), assignment, id) is some(attempt) {
        result.has(attempt)
      }
    }
  }

  var attempts = List<Attempt>()
  for id in state.submissions.all_with_key(it => it.student, member.student()).keys() {
    submission = member.open(state.submissions.get(id))
    if submission.assignment == assignment { attempts.push(Attempt { id, submission }) }
  }

  attempts
}

// With `but_for`, it's whether this attempt would count if that one weren't there.
pub spec fn counts(state: State, member: Str, id: Str, but_for: Str?) -> Bool {
  submission = opened(state.submissions.row(id)) else return false
  limit = stored_deadline(state, member, submission.assignment)
  submission.stage is :handed_in(_) and every other_id: Text {
    if other_id != but_for
        and stored_attempt(state, member, submission.assignment, other_id) is some(other)
        and other.submission.stage is :handed_in(_) {
      deadline.is_as_good(Attempt { id, submission }, other, limit)
    }
  }
}

// Whether this is the member's attempt that counts, and their deadline has passed.
pub spec fn counts_past_deadline_spec(state: State, member: Str, id: Str, now: Moment) -> Bool {
  submission = opened(state.submissions.row(id)) else return false
  limit = stored_deadline(state, member, submission.assignment) else return false
  now > limit.due and counts(state, member, id, but_for: none)
}

pub fn counts_past_deadline(state: State, member: Viewer, id: Str, now: Moment) -> Bool {
  claim if succeeds {
    result == counts_past_deadline_spec(state, member.student(), id, now)
  }

  assignment = member.open(state.submissions.get(id)).assignment
  own = deadline_of(state, member, assignment) else return false
  now > own.due and deadline.which_counts(attempts_of(state, member, assignment), own)?.id == id
}

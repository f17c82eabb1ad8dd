// Making room for a member's new attempt, where an assignment keeps only a few.
import server/saved_state { Tx }
import ./access
import ./deadline { Attempt, Deadline }
import ./standing { stored_attempt }
import ./state { AttemptLimit, keeps_attempts_in_grace, State }
import ./withdrawing

// Withdraws the attempts that the assignment no longer keeps, now that `new_id` has been saved.
pub fn make_room(edit state: State, tx: Tx, assignment: Str, new_id: Str) {
  claim if succeeds and (old state).is_valid() { state.is_valid() }
  claim if succeeds { state.only_withdraws_from(old state) }
  claim if (old state).assignments.row(assignment)?.keep_attempts is none {
    identical(state, old state)
  }

  // The new attempt is untouched, and so is all but this member's work at this assignment.
  claim if succeeds {
    every id: Text {
      if id == new_id or stored_attempt(old state, tx.user_id, assignment, id) is none {
        state.keeps_submission(old state, id)
      }
    }
  }

  // So is the attempt that counted before the new one, and any that could finish in the grace.
  claim if succeeds {
    every id: Text {
      if standing.counts(old state, tx.user_id, id, but_for: new_id) {
        state.keeps_submission(old state, id)
      }
    }
  }

  claim if succeeds { keeps_attempts_in_grace(old state, state, tx.now) }

  // Whoever had handed work in still has some that's as good: as new, and on time if that was.
  claim if succeeds {
    limit = standing.stored_deadline(old state, tx.user_id, assignment)
    every id: Text {
      if stored_attempt(old state, tx.user_id, assignment, id) is some(work)
          and work.submission.stage is :handed_in(_) {
        any kept_id: Text {
          stored_attempt(old state, tx.user_id, assignment, kept_id) is some(kept)
            and deadline.is_as_good(kept, work, limit)
            and state.keeps_submission(old state, kept_id)
        }
      }
    }
  }

  keep = state.assignments.get(assignment)?.keep_attempts else return
  viewer = access.writer_for(tx)
  attempts = standing.attempts_of(state, viewer, assignment)
  own = standing.deadline_of(state, viewer, assignment)
  leaving = to_withdraw(attempts, new_id, own, keep, tx.now)
  for done, attempt in leaving {
    invariant every id: Text {
      leaving[..done].any(gone => gone.id == id) or state.keeps_submission(old state, id)
    }

    withdrawing.remove(edit state, tx, attempt.id)
  }

  prove if deadline.which_counts(attempts, own) is some(counted) {
    stored_attempt(old state, tx.user_id, assignment, counted.id) == counted
      and state.keeps_submission(old state, counted.id)
  }
}

// Returns the oldest of `attempts`, which include the new one, until only `keep` would be left. It
// passes over the new one, the one that counted before it, and any that can still finish in the
// grace. So neither a wrong listing nor a retry costs its student their work.
fn to_withdraw(
  attempts: [Attempt],
  new_id: Str,
  own: Deadline?,
  keep: AttemptLimit,
  now: Moment,
) -> List<Attempt> {
  spec may_go = attempts.filter(attempt => {
    attempt.id != new_id
      and attempt.id != deadline.which_counts(attempts.filter(other => other.id != new_id), own)?.id
      and not deadline.could_finish_in_grace_spec(attempt.submission, own, now)
  })

  claim every gone in result { may_go.has(gone) }
  claim every gone in result { gone != deadline.which_counts(attempts, own) }

  // It takes no more than it has to, and only takes fewer if there's no other that may go.
  claim result.size <= max(attempts.size - keep, 0)
  claim result.size >= attempts.size - keep or every other in may_go { result.has(other) }

  // Of those that may go, none stays that's older than one that goes.
  claim every gone in result {
    every other in may_go {
      if other.id < gone.id { result.has(other) }
    }
  }

  earlier = attempts.filter(attempt => attempt.id != new_id)
  counted = deadline.which_counts(earlier, own)
  spare = earlier.filter(attempt => {
    attempt.id != counted?.id and not deadline.could_finish_in_grace(attempt.submission, own, now)
  })

  prove every other in may_go { spare.has(other) }
  spare.sorted_by(attempt => attempt.id).first_items(max(attempts.size - keep, 0))
}

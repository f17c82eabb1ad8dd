// Making room for a member's new attempt, where an assignment keeps only a few.
//
// Which attempts stay is promised at three levels:
// - `State.rules` has every change that saves a listing meet the two `keeps_attempts_` specs below.
//   So neither a wrong listing nor a retry costs its student their work, whatever the route.
// - `make_room` promises to leave the new attempt alone, and everyone else's work.
// - `to_withdraw` promises which of the rest are picked to go.
import server/saved_state { Tx }
import ./access { opened }
import ./deadline { Attempt, Deadline }
import ./standing { stored_attempt }
import ./state { AttemptLimit, State }
import ./withdrawing

// Whether each attempt that counted in `before` is still there, as it was. With `but_for`, that's
// each one that would have counted if that attempt weren't there.
pub spec fn keeps_attempts_that_count(before: State, after: State, but_for: Str?) -> Bool {
  every id: Text {
    if before.submissions.row(id)?.owner is some(member)
        and standing.counts(before, member, id, but_for) {
      after.keeps_submission(before, id)
    }
  }
}

// Whether each attempt that could still finish on time in its member's grace is there, as it was.
pub spec fn keeps_attempts_in_grace(before: State, after: State, now: Moment) -> Bool {
  every id: Text {
    if before.submissions.row(id)?.owner is some(member)
        and opened(before.submissions.row(id)) is some(work) {
      limit = standing.stored_deadline(before, member, work.assignment)
      if deadline.could_finish_in_grace_spec(work, limit, now) {
        after.keeps_submission(before, id)
      }
    }
  }
}

// Withdraws the attempts that the assignment no longer keeps, now that `new_id` has been saved.
pub fn make_room(edit state: State, tx: Tx, assignment: Str, new_id: Str) {
  // A promise: without `keep_attempts`, nothing changes.
  claim if (old state).assignments.row(assignment)?.keep_attempts is none {
    identical(state, old state)
  }

  // A promise: the new attempt is untouched, and so is all but this member's work here.
  claim if succeeds {
    every id: Text {
      if id == new_id or stored_attempt(old state, tx.user_id, assignment, id) is none {
        state.keeps_submission(old state, id)
      }
    }
  }

  // These are steps toward the two promises on attempts in `State.rules`. That judges by the rows
  // from before the listing, and here the listing is already saved, so the first sets it aside.
  claim if succeeds { keeps_attempts_that_count(old state, state, but_for: new_id) }
  claim if succeeds { keeps_attempts_in_grace(old state, state, tx.now) }

  // These are steps toward its rules on stored files.
  claim if succeeds and (old state).is_valid() { state.is_valid() }
  claim if succeeds { state.only_withdraws_from(old state) }

  keep = state.assignments.get(assignment)?.keep_attempts else return
  viewer = access.writer_for(tx)
  attempts = standing.attempts_of(state, viewer, assignment)
  own = standing.deadline_of(state, viewer, assignment)
  leaving = to_withdraw(attempts, new_id, own, keep, tx.now)
  for done, attempt in leaving {
    invariant every id: Text {
      leaving[..done].any(gone => gone.id == id) or state.keeps_submission(old state, id)
    }

    withdrawing.remove(edit state, tx, attempt.id)
  }
}

// Returns the oldest of `attempts`, which include the new one, until only `keep` would be left. It
// passes over the new one, the one that counted before it, and any that can still finish in the
// grace.
fn to_withdraw(
  attempts: [Attempt],
  new_id: Str,
  own: Deadline?,
  keep: AttemptLimit,
  now: Moment,
) -> List<Attempt> {
  spec may_go = attempts.filter(attempt => {
    attempt.id != new_id
      and attempt.id != deadline.which_counts(attempts.filter(other => other.id != new_id), own)?.id
      and not deadline.could_finish_in_grace_spec(attempt.submission, own, now)
  })

  // This is a step toward what `make_room` claims of the attempts that stay.
  claim every gone in result { may_go.has(gone) }

  // A promise: it takes no more than it has to, and only takes fewer if no other may go.
  claim result.size <= max(attempts.size - keep, 0)
  claim result.size >= attempts.size - keep or every other in may_go { result.has(other) }

  // A promise: of those that may go, none stays that's older than one that goes.
  claim every gone in result {
    every other in may_go {
      if other.id < gone.id { result.has(other) }
    }
  }

  earlier = attempts.filter(attempt => attempt.id != new_id)
  counted = deadline.which_counts(earlier, own)
  spare = earlier.filter(attempt => {
    attempt.id != counted?.id and not deadline.could_finish_in_grace(attempt.submission, own, now)
  })

  prove every other in may_go { spare.has(other) }
  spare.sorted_by(attempt => attempt.id).first_items(max(attempts.size - keep, 0))
}

// Which of a member's attempts make room for a new one, where an assignment keeps only a few.
import ./deadline { Attempt, Deadline }
import ./state { AttemptLimit }

// Returns the oldest of `attempts`, which include the new one, until only `keep` would be left. It
// passes over the new one, the one that counted before it, and any that can still finish in the
// grace. So neither a wrong listing nor a retry costs its student their work.
pub fn to_withdraw(
  attempts: [Attempt],
  new_id: Str,
  own: Deadline?,
  keep: AttemptLimit,
  now: Moment,
) -> List<Attempt> {
  spec may_go = attempts.filter(attempt => {
    attempt.id != new_id
      and attempt.id != deadline.which_counts(attempts.filter(other => other.id != new_id), own)?.id
      and not deadline.could_finish_in_grace_spec(attempt.submission, own, now)
  })

  claim every gone in result { may_go.has(gone) }
  claim every gone in result { gone != deadline.which_counts(attempts, own) }

  // It takes no more than it has to, and only takes fewer if there's no other that may go.
  claim result.size <= max(attempts.size - keep, 0)
  claim result.size >= attempts.size - keep or every other in may_go { result.has(other) }

  // Of those that may go, none stays that's older than one that goes.
  claim every gone in result {
    every other in may_go {
      if other.id < gone.id { result.has(other) }
    }
  }

  earlier = attempts.filter(attempt => attempt.id != new_id)
  counted = deadline.which_counts(earlier, own)
  spare = earlier.filter(attempt => {
    attempt.id != counted?.id and not deadline.could_finish_in_grace(attempt.submission, own, now)
  })

  prove every other in may_go { spare.has(other) }
  spare.sorted_by(attempt => attempt.id).first_items(max(attempts.size - keep, 0))
}

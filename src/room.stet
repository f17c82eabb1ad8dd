// Which of a member's attempts make room for a new one, where an assignment keeps only a few.
import ./deadline { Attempt, Deadline }
import ./state { AttemptLimit }

// Returns the oldest of `attempts`, which include the new one, until only `keep` would be left. It
// passes over the new one and the one that counts, so that a listing which is late or is never
// finished can't cost its student the work that they've handed in.
pub fn to_withdraw(
  attempts: [Attempt],
  new_id: Str,
  own: Deadline?,
  keep: AttemptLimit,
) -> List<Attempt> {
  claim every gone in result { attempts.has(gone) and gone.id != new_id }
  claim every gone in result { gone != deadline.which_counts(attempts, own) }

  // It takes no more than it has to, and only takes fewer if there's no other that may go.
  claim result.size <= max(attempts.size - keep, 0)
  claim result.size >= attempts.size - keep or every other in attempts {
    result.has(other) or other.id == new_id or other == deadline.which_counts(attempts, own)
  }

  // Of those that may go, none stays that's older than one that goes.
  claim every gone in result {
    every other in attempts {
      if other.id < gone.id {
        result.has(other) or other.id == new_id or other == deadline.which_counts(attempts, own)
      }
    }
  }

  counted = deadline.which_counts(attempts, own)
  spare = attempts.filter(attempt => attempt.id != new_id and attempt != counted)
  spare.sorted_by(attempt => attempt.id).first_items(max(attempts.size - keep, 0))
}

// Which of a member's attempts make room for a new one, where an assignment keeps only a few.
import ./deadline { Attempt, Deadline }
import ./state { AttemptLimit }

// Returns the oldest of `attempts`, which include the new one, until only `keep` would be left. It
// passes over the new one and the one that counts, so that a listing which is late or is never
// finished can't cost its student the work that they've handed in.
pub fn to_withdraw(
  attempts: [Attempt],
  new_id: Str,
  own: Deadline?,
  keep: AttemptLimit,
) -> List<Attempt> {
  counted = deadline.which_counts(attempts, own)
  spare = attempts.filter(attempt => attempt.id != new_id and attempt != counted)
  spare.sorted_by(attempt => attempt.id).first_items(max(attempts.size - keep, 0))
}

// When an assignment is due, what that makes late, and which attempt then counts.
import time
import ./submission { Submission }

// In minutes.
pub type Grace = Int where 0 <= it <= 10_080

pub const usual_grace: Grace = 60

pub data Deadline { due: Moment, grace_minutes: Grace }

// One member's own due time. It only matters while it's later than the assignment's.
pub data Extension { due: Moment }

// A time as a teacher gives it: in RFC 3339, and read to the millisecond.
pub type GivenTime { pub readonly moment: Moment }

pub GivenTime is Shown {
  fn text(self) -> Text { time.format_ms(@moment) }
}

pub GivenTime is FromText {
  misfit = "must be an RFC 3339 time with an offset, such as 2027-03-01T23:00:00+03:00"

  fn read(text: Str) -> GivenTime? {
    // The library also takes +03 and +0300, which RFC 3339 doesn't.
    if text.bytes.last_items(3) is not [':', _, _] | [_, _, 'Z' | 'z'] { return none }
    GivenTime { moment: (try time.parse(text)).round_down(1ms) }
  }
}

pub spec fn is_on_time(submission: Submission, deadline: Deadline?) -> Bool {
  submission.stage is :handed_in(finished)
    and if deadline is some(limit) {
      submission.started_at.micros() <= limit.due.micros()
        and finished.micros() <= limit.due.micros() + limit.grace_minutes * 60_000_000
    }
}

// Returns none if it hasn't been handed in. The grace is only for finishing what was begun in time.
pub fn is_late(submission: Submission, deadline: Deadline?) -> Bool? {
  claim (result is none) == (submission.stage is not :handed_in(_))
  claim (result == false) == is_on_time(submission, deadline)

  :handed_in(handed_in_at) = submission.stage else return none
  Deadline { due, grace_minutes } = deadline else return false
  submission.started_at > due or handed_in_at > due + 1m * grace_minutes
}

// Whether it's unfinished after its deadline, but would be on time if it were finished now.
pub spec fn could_finish_in_grace_spec(
  submission: Submission,
  deadline: Deadline?,
  now: Moment,
) -> Bool {
  deadline is some(limit)
    and now > limit.due
    and submission.stage is not :handed_in(_)
    and is_on_time(Submission { ..submission, stage: :handed_in(now) }, limit)
}

pub fn could_finish_in_grace(submission: Submission, deadline: Deadline?, now: Moment) -> Bool {
  claim result == could_finish_in_grace_spec(submission, deadline, now)

  if submission.stage is :handed_in(_) { return false }
  Deadline { due, grace_minutes } = deadline else return false
  submission.started_at <= due < now <= due + 1m * grace_minutes
}

// Ids sort in the order that the listings were saved, even if the clock was set back between them.
pub data Attempt { id: Text, submission: Submission }

// Whether `one` is `other`, or would count in its place.
pub spec fn is_as_good(one: Attempt, other: Attempt, deadline: Deadline?) -> Bool {
  one.submission.stage is :handed_in(_)
    and if is_on_time(other.submission, deadline) {
      is_on_time(one.submission, deadline) and one.id >= other.id
    } else {
      is_on_time(one.submission, deadline) or one.id >= other.id
    }
}

// Returns the newest of one member's attempts that's on time, or else the newest that's late.
pub fn which_counts(attempts: [Attempt], deadline: Deadline?) -> Attempt? {
  claim if result is some(counted) {
    attempts.has(counted) and counted.submission.stage is :handed_in(_)
  }

  claim every other in attempts {
    if other.submission.stage is :handed_in(_) {
      result is some(counted) and is_as_good(counted, other, deadline)
    }
  }

  on_time = attempts.filter(attempt => is_late(attempt.submission, deadline) == false)
  late = attempts.filter(attempt => is_late(attempt.submission, deadline) == true)
  on_time.max_by(attempt => attempt.id) else late.max_by(attempt => attempt.id)
}

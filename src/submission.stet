// One attempt by a student to hand in an assignment, and the stages that it goes through.
import ./listing { File }
import ./roots { Candidate }

pub type Missing = Size where it >= 1

pub type Stage = choosing_root | uploading(Missing) | handed_in(Moment)

// Returns the stage of a submission whose root is known, and that lacks this many contents.
pub fn Stage.lacking(missing: Size, now: Moment) -> Stage {
  if missing == 0 { :handed_in(now) } else { :uploading(missing) }
}

pub fn Stage.missing(self) -> Size {
  if self is :uploading(missing) { missing } else { 0 }
}

pub fn Stage.handed_in_at(self) -> Moment? {
  if self is :handed_in(time) { time } else { none }
}

pub fn Stage.after_an_arrival(self, now: Moment) -> Stage {
  :uploading(missing) = self else panic("only a submission that's uploading waits for a content")
  Stage.lacking(missing - 1, now)
}

// `weight` is the bytes that it counts for in its student's quota.
pub data Submission { assignment: Text, started_at: Moment, stage: Stage, weight: Size }

// What's kept while the student chooses a root, so that they needn't send the listing again.
pub data Question { listed: List<File>, choices: List<Candidate> }

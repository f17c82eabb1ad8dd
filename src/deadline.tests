fn as_read(text: Str) -> Text? { GivenTime.read(text).map(given => time.format(given.moment)) }

test "a time is read in UTC, to the millisecond" {
  expect as_read("2099-01-01T23:00:00+03:00") == "2099-01-01T20:00:00.000Z"
  expect as_read("2099-01-01t23:00:00.123999z") == "2099-01-01T23:00:00.123Z"
  expect as_read("1969-12-31T23:59:59.9999-00:00") == "1969-12-31T23:59:59.999Z"
  expect as_read("9999-12-31T23:59:59.999Z") == "9999-12-31T23:59:59.999Z"
}

test "a time needs RFC 3339's offset" {
  for ending in ["", "T23:00Z", "T23:00:00", "T23:00:00+03", "T23:00:00+0300", "T25:00:00Z"] {
    expect as_read("2099-01-01{ending}") is none
  }

  expect as_read(each("", "Z", "2099-02-30T00:00:00Z")) is none
}

const noon = Moment.epoch() + 12h

fn timed(started: Duration, handed_in: Duration) -> Submission {
  Submission {
    assignment: "a",
    started_at: noon + started,
    stage: :handed_in(noon + handed_in),
    weight: 0,
  }
}

test "work is on time up to the deadline's millisecond, and the grace's" {
  deadline = Deadline { due: noon, grace_minutes: 60 }
  expect is_late(timed(0s, 1h), deadline) == false
  expect is_late(timed(0s, 1h + 1ms), deadline) == true
  expect is_late(timed(1ms, 1ms), deadline) == true
  expect is_late(timed(5h, 9h), none) == false
  expect is_late(Submission { ..timed(5h, 9h), stage: :uploading(1) }, deadline) is none
}

test "an unfinished attempt is in its grace from just after the deadline to the last millisecond" {
  deadline = Deadline { due: noon, grace_minutes: 60 }
  unfinished = Submission { ..timed(0s, 0s), stage: each(:choosing_root, :uploading(1)) }
  expect [0s, 1ms, 1h, 1h + 1ms].map(
    since => could_finish_in_grace(unfinished, deadline, noon + since)
  ) == [false, true, true, false]

  now = noon + 1m
  expect not could_finish_in_grace(
    Submission { ..unfinished, started_at: noon + 1ms },
    deadline,
    now,
  )
  expect not could_finish_in_grace(timed(0s, 0s), deadline, now)
  expect not could_finish_in_grace(unfinished, none, now)
}

test "the newest attempt is found by its id, whatever the order and the times" {
  older = Attempt { id: "1", submission: timed(1h, 2h) }
  newer = Attempt { id: "2", submission: each(timed(1h, 2h), timed(0s, 0s)) }
  expect which_counts(each([older, newer], [newer, older]), none) == newer
  expect which_counts([], none) is none
}

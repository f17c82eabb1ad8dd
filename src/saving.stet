// The changes to the store that take a submission from its listing to being handed in.
import server/private_rows { Private }
import server/saved_state { Tx }
import ./access { opened }
import ./deciding { SafePlan }
import ./intake
import ./quota
import ./state { is_one_closer, State }
import ./submission { Stage, Submission }
import ./vault { Upload }

// Saves a submission that has no root yet, and returns its id.
pub fn begin(edit state: State, edit tx: Tx, assignment: Str, weight: Size) -> Text {
  claim if (old state).is_valid() { state.is_valid() }

  if state.assignments.get(assignment)?.missing != 0 { panic("an open assignment stays open") }
  id = state.unused_id(edit tx)
  submission = Submission { assignment, started_at: tx.now, stage: :choosing_root, weight }
  state.submissions.insert(id, Private(tx.user_id, submission))
  id
}

// Gives a submission its root and its files, and reserves those that the student has to send.
pub fn save_plan(edit state: State, tx: Tx, id: Str, accepted: SafePlan) {
  claim if succeeds and (old state).is_valid() { state.is_valid() }

  made = accepted.plan
  submission = access.writer_for(tx).open(state.submissions.get(id))
  to_send = made.project.to_send(state.kit_of(submission.assignment)).map(file => file.content)
  stage = Stage.lacking(state.vault.reserve(tx.user_id, id, to_send), tx.now)
  weight = quota.plan_weight(made, to_send)
  spec assignment = submission.assignment

  state.questions.remove(id)
  state.projects.insert(id, Private(tx.user_id, made.project))
  state.left_out.insert(id, Private(tx.user_id, made.left_out))
  state.submissions.put(id, Private(tx.user_id, Submission { ..submission, stage, weight }))
  prove opened(state.submissions.row(id)) is some(saved)
    and saved.assignment == assignment
    and saved.stage == stage
  prove identical(opened(state.projects.row(id)), some(made.project))
  prove if (old state).is_valid() {
    (old state).has_its_rows(id) and (old state).debt(id) is none
  }

  prove if (old state).is_valid() { state.has_its_rows(id) }
  prove if (old state).is_valid() {
    state.debt(id) is some(debt)
      and debt.holder == tx.user_id
      and debt.contents == to_send
      and debt.missing == stage.missing()
  }

  prove state.differs_only_for(old state, id)
}

// Stores a file that this submission was asked for.
pub fn receive(edit state: State, edit tx: Tx, id: Str, file: Upload) {
  claim if succeeds and (old state).is_valid() { state.is_valid() }
  claim if succeeds { state.vault.has_arrived((tx.user_id, file.content)) }

  viewer = access.writer_for(tx)
  _ = viewer.open(state.submissions.get(id))
  if not state.vault.is_reserved(viewer.student(), id, file.content) { fail intake.not_needed() }

  // The student's other submissions may be waiting for the same bytes.
  waiting = state.vault.fill(edit tx, viewer.student(), file)
  for done, each_id in waiting {
    invariant every other: Text {
      if (old state).submissions.row(other) is none { state.submissions.row(other) is none }
    }

    invariant if (old state).is_valid() {
      every other: Text {
        (was, now) = ((old state).submissions.row(other), state.submissions.row(other))
        if waiting[..done].has(other) { is_one_closer(was, now) } else { identical(was, now) }
      }
    }

    var submission = viewer.open(state.submissions.get(each_id))
    submission.stage = submission.stage.after_an_arrival(tx.now)
    state.submissions.put(each_id, Private(tx.user_id, submission))
    prove if (old state).is_valid() { not waiting[..done].has(each_id) }
    prove if (old state).is_valid() {
      is_one_closer((old state).submissions.row(each_id), state.submissions.row(each_id))
    }
  }
}

// The routes by which a student hands in a project.
import error
import json { Json }
import server/http { Later, Request, Response, SignedIn }
import server/private_rows { Private }
import server/saved_state { Tx }
import server/verbs { Verbs }
import ./access { opened }
import ./deciding { NewSubmission, SafePlan }
import ./intake
import ./quota
import ./room
import ./standing
import ./state { database, is_one_closer, State }
import ./submission { Stage, Submission }
import ./turns { in_turn }
import ./vault { Upload }
import ./views { NextStep, Status }
import ./writes

pub fn add_routes(edit router: http.Router<Text>) {
  router.with(intake.for_listings, group => {
    group.write("POST /assignments/:id/submissions", start)
    group.write("PUT /submissions/:id/root", choose_root)
  })

  router.with(intake.for_files, group => group.write("PUT /submissions/:id/files/:sha256", upload))
  router.read("GET /submissions/:id", show)
}

// Saves a submission that has no root yet, and returns its id.
fn begin(edit state: State, edit tx: Tx, assignment: Str, weight: Size) -> Text {
  claim if (old state).is_valid() { state.is_valid() }

  if state.assignments.get(assignment)?.missing != 0 { panic("an open assignment stays open") }
  id = state.unused_id(edit tx)
  submission = Submission { assignment, started_at: tx.now, stage: :choosing_root, weight }
  state.submissions.insert(id, Private(tx.user_id, submission))
  id
}

fn save_plan(edit state: State, tx: Tx, id: Str, accepted: SafePlan) {
  claim if succeeds and (old state).is_valid() { state.is_valid() }

  made = accepted.plan
  submission = access.writer_for(tx).open(state.submissions.get(id))
  to_send = made.project.to_send(state.kit_of(submission.assignment)).map(file => file.content)
  stage = Stage.lacking(state.vault.reserve(tx.user_id, id, to_send), tx.now)
  weight = quota.plan_weight(made, to_send)
  spec assignment = submission.assignment

  state.questions.remove(id)
  state.projects.insert(id, Private(tx.user_id, made.project))
  state.left_out.insert(id, Private(tx.user_id, made.left_out))
  state.submissions.put(id, Private(tx.user_id, Submission { ..submission, stage, weight }))
  prove opened(state.submissions.row(id)) is some(saved)
    and saved.assignment == assignment
    and saved.stage == stage
  prove identical(opened(state.projects.row(id)), some(made.project))
  prove if (old state).is_valid() {
    (old state).has_its_rows(id) and (old state).debt(id) is none
  }

  prove if (old state).is_valid() { state.has_its_rows(id) }
  prove if (old state).is_valid() {
    state.debt(id) is some(debt)
      and debt.holder == tx.user_id
      and debt.contents == to_send
      and debt.missing == stage.missing()
  }

  prove state.differs_only_for(old state, id)
}

fn start(
  caller: SignedIn<Text>,
  request: Request,
  id: Str,
  raw: Later<http.Body>,
  body: Later<NewSubmission>,
) -> Response {
  in_turn(caller.id, () => {
    // A starter kit never changes, so the long work can be done before other writers wait.
    starter = database.read(request, state => state.open_kit(id))
    new = intake.read_listing(raw, body)
    decision = request.compute(() => deciding.decide(starter, new))

    saved_id = writes.create(request, caller, (state, tx) => {
      weight = if decision is :ask(question) { quota.question_weight(question) } else { 0 }
      new_id = begin(edit state, edit tx, id, weight)
      match decision {
        :accepted(made) => save_plan(edit state, tx, new_id, made)
        :ask(question) => state.questions.insert(new_id, Private(tx.user_id, question))
      }

      // This comes after the plan has reserved its files, so those that it shares aren't lost.
      room.make_room(edit state, tx, id, new_id)
      quota.enforce(state, access.writer_for(tx))
      new_id
    })

    http.json_of(201, show(caller, request, saved_id))
  })
}

data ChosenRoot is Json { root: Text }

// Any folder in the listing may be chosen, and not only those that were offered.
fn choose_root(caller: SignedIn<Text>, request: Request, id: Str, chosen: ChosenRoot) -> Response {
  in_turn(caller.id, () => {
    root = deciding.named_root(chosen.root)
    planned: SafePlan? = database.read(request, state => {
      viewer = access.viewer_for(state, caller, id)
      submission = viewer.open(state.submissions.get(id))
      if submission.stage is not :choosing_root { return none }

      listed = viewer.open(state.questions.get(id)).listed
      if not listed.map(file => file.path[..]).is_sorted() { panic("a saved listing is sorted") }
      some(deciding.accept(state.kit_of(submission.assignment), listed, root))
    })

    writes.put(request, caller, (state, tx) => {
      viewer = access.writer_for(tx)
      submission = viewer.open(state.submissions.get(id))
      if submission.stage is :choosing_root {
        save_plan(edit state, tx, id, planned else panic("a root is never unchosen"))
        quota.enforce(state, viewer)
      } else if viewer.open(state.projects.get(id)).root != root {
        fail error.conflict("this submission already has another root", code: "root_is_chosen")
      }

      http.json_of(200, views.next_step(state, viewer, id))
    })
  })
}

data Progress is Json { status: Status, late: Bool?, remaining: Int }

// It's safe to send a file again, as when the reply was lost.
fn upload(
  caller: SignedIn<Text>,
  request: Request,
  id: Str,
  sha256: Str,
  body: Later<http.Body>,
) -> Response {
  in_turn(caller.id, () => {
    file = intake.read_upload(request, body, sha256)
    writes.put(request, caller, (state, tx) => {
      receive(edit state, edit tx, id, file)
      viewer = access.writer_for(tx)
      submission = viewer.open(state.submissions.get(id))
      http.json_of(200, Progress {
        status: views.status_of(submission.stage),
        late: standing.is_late(state, viewer, submission),
        remaining: submission.stage.missing(),
      })
    })
  })
}

fn receive(edit state: State, edit tx: Tx, id: Str, file: Upload) {
  claim if succeeds and (old state).is_valid() { state.is_valid() }
  claim if succeeds { state.vault.has_arrived((tx.user_id, file.content)) }

  viewer = access.writer_for(tx)
  _ = viewer.open(state.submissions.get(id))
  if not state.vault.is_reserved(viewer.student(), id, file.content) { fail intake.not_needed() }

  // The student's other submissions may be waiting for the same bytes.
  waiting = state.vault.fill(edit tx, viewer.student(), file)
  for done, each_id in waiting {
    invariant every other: Text {
      if (old state).submissions.row(other) is none { state.submissions.row(other) is none }
    }

    invariant if (old state).is_valid() {
      every other: Text {
        (was, now) = ((old state).submissions.row(other), state.submissions.row(other))
        if waiting[..done].has(other) { is_one_closer(was, now) } else { identical(was, now) }
      }
    }

    var submission = viewer.open(state.submissions.get(each_id))
    submission.stage = submission.stage.after_an_arrival(tx.now)
    state.submissions.put(each_id, Private(tx.user_id, submission))
    prove if (old state).is_valid() { not waiting[..done].has(each_id) }
    prove if (old state).is_valid() {
      is_one_closer((old state).submissions.row(each_id), state.submissions.row(each_id))
    }
  }
}

fn show(caller: SignedIn<Text>, request: Request, id: Str) -> NextStep {
  database.read(request, state => views.next_step(state, access.viewer_for(state, caller, id), id))
}

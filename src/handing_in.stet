// The routes by which a student hands in a project.
import error
import json { Json }
import server/http { Later, Request, Response, SignedIn }
import server/private_rows { Private }
import server/verbs { Verbs }
import ./access
import ./deciding { NewSubmission, SafePlan }
import ./intake
import ./quota
import ./room
import ./saving
import ./standing
import ./state { database }
import ./turns { in_turn }
import ./views { NextStep, Status }
import ./writes

pub fn add_routes(edit router: http.Router<Text>) {
  router.with(intake.for_listings, group => {
    group.write("POST /assignments/:id/submissions", start)
    group.write("PUT /submissions/:id/root", choose_root)
  })

  router.with(intake.for_files, group => group.write("PUT /submissions/:id/files/:sha256", upload))
  router.read("GET /submissions/:id", show)
}

fn start(
  caller: SignedIn<Text>,
  request: Request,
  id: Str,
  raw: Later<http.Body>,
  body: Later<NewSubmission>,
) -> Response {
  in_turn(caller.id, () => {
    // A starter kit never changes, so the long work can be done before other writers wait.
    starter = database.read(request, state => state.open_kit(id))
    new = intake.read_listing(raw, body)
    decision = request.compute(() => deciding.decide(starter, new))

    saved_id = writes.create(request, caller, (state, tx) => {
      weight = if decision is :ask(question) { quota.question_weight(question) } else { 0 }
      new_id = saving.begin(edit state, edit tx, id, weight)
      match decision {
        :accepted(made) => saving.save_plan(edit state, tx, new_id, made)
        :ask(question) => state.questions.insert(new_id, Private(tx.user_id, question))
      }

      // This comes after the plan has reserved its files, so those that it shares aren't lost.
      room.make_room(edit state, tx, id, new_id)
      quota.enforce(state, access.writer_for(tx))
      new_id
    })

    http.json_of(201, show(caller, request, saved_id))
  })
}

data ChosenRoot is Json { root: Text }

// Any folder in the listing may be chosen, and not only those that were offered.
fn choose_root(caller: SignedIn<Text>, request: Request, id: Str, chosen: ChosenRoot) -> Response {
  in_turn(caller.id, () => {
    root = deciding.named_root(chosen.root)
    planned: SafePlan? = database.read(request, state => {
      viewer = access.viewer_for(state, caller, id)
      submission = viewer.open(state.submissions.get(id))
      if submission.stage is not :choosing_root { return none }

      listed = viewer.open(state.questions.get(id)).listed
      if not listed.map(file => file.path[..]).is_sorted() { panic("a saved listing is sorted") }
      some(deciding.accept(state.kit_of(submission.assignment), listed, root))
    })

    writes.put(request, caller, (state, tx) => {
      viewer = access.writer_for(tx)
      submission = viewer.open(state.submissions.get(id))
      if submission.stage is :choosing_root {
        saving.save_plan(edit state, tx, id, planned else panic("a root is never unchosen"))
        quota.enforce(state, viewer)
      } else if viewer.open(state.projects.get(id)).root != root {
        fail error.conflict("this submission already has another root", code: "root_is_chosen")
      }

      http.json_of(200, views.next_step(state, viewer, id))
    })
  })
}

data Progress is Json { status: Status, late: Bool?, remaining: Int }

// It's safe to send a file again, as when the reply was lost.
fn upload(
  caller: SignedIn<Text>,
  request: Request,
  id: Str,
  sha256: Str,
  body: Later<http.Body>,
) -> Response {
  in_turn(caller.id, () => {
    file = intake.read_upload(request, body, sha256)
    writes.put(request, caller, (state, tx) => {
      saving.receive(edit state, edit tx, id, file)
      viewer = access.writer_for(tx)
      submission = viewer.open(state.submissions.get(id))
      http.json_of(200, Progress {
        status: views.status_of(submission.stage),
        late: standing.is_late(state, viewer, submission),
        remaining: submission.stage.missing(),
      })
    })
  })
}

fn show(caller: SignedIn<Text>, request: Request, id: Str) -> NextStep {
  database.read(request, state => views.next_step(state, access.viewer_for(state, caller, id), id))
}

// The routes by which a student hands in a project.
import error
import json { Json }
import server/http { Later, Request, Response, SignedIn }
import server/jobs
import server/private_rows { Private }
import server/saved_state { Tx }
import server/verbs { Verbs }
import ./access
import ./intake { Listing }
import ./kit { Kit }
import ./listing { Content, File }
import ./plan { Plan }
import ./quota
import ./roots
import ./state { database, State }
import ./submission { Question, Stage, Submission }
import ./views { NextStep, Status }

pub fn add_routes(edit router: http.Router<Text>) {
  router.with(intake.for_listings, group => {
    group.write("POST /assignments/:id/submissions", start)
    group.write("PUT /submissions/:id/root", choose_root)
  })

  router.with(intake.for_files, group => group.write("PUT /submissions/:id/files/:sha256", upload))
  router.read("GET /submissions/:id", show)
  router.write("DELETE /submissions/:id", withdraw)
  router.background(() => jobs.when_due(database, state => state.vault.sweep_times(), sweep))
}

// A plan that's within the limits, and the contents that it needs from the student.
data Accepted { plan: Plan, to_send: List<Content> }

fn accept(starter: Kit, listed: [File], root: Str) -> Accepted {
  proved require listing.is_in_order(listed)

  if listing.below(listed, root).is_empty() {
    fail error.new(422, "the listing has no such folder", code: "no_such_root")
  }

  made = plan.make(starter, listed, root)
  intake.check_size(made.project.files.map(file => (file.path[..], file.content)))
  Accepted { to_send: made.project.to_send(starter).map(file => file.content), plan: made }
}

fn named_root(given: Str) -> Text {
  listing.clean_folder(given) catch e { fail intake.refusal(e) }
}

fn Accepted.weight(self) -> Size { quota.plan_weight(@plan, @to_send) }

// Saves the plan, and returns the stage that it puts the submission in.
fn save_plan(edit state: State, tx: Tx, id: Str, accepted: Accepted) -> Stage {
  state.projects.insert(id, Private(tx.user_id, accepted.plan.project))
  state.left_out.insert(id, Private(tx.user_id, accepted.plan.left_out))
  Stage.lacking(state.vault.reserve(tx.user_id, id, accepted.to_send), tx.now)
}

// With `root`, the student overrules the search.
data NewSubmission is Json { files: Listing, root: Text? = none }

type Decision = accepted(Accepted) | ask(Question)

fn decide(starter: Kit, new: NewSubmission) -> Decision {
  // A root that the student didn't name is only taken if the project has something added or
  // changed, or if no listed file is outside it.
  claim if succeeds and new.root is none and result is :accepted(taken) {
    taken.plan.project.files.any(file => file.change != :unchanged)
      or taken.plan.left_out.all(file => file.reason is not :outside_root)
  }

  // The same, without trusting the plan's labels: some file isn't the kit's, or all are inside.
  claim if succeeds
      and new.root is none
      and result is :accepted(taken)
      and listing.has_no_path_twice(starter.files) {
    project = taken.plan.project
    project.files.any(file => not starter.has_file(file.path, file.content))
      or listing.checked(new.files).all(file => file.path.starts_with(project.root))
  }

  // Nor is it taken unless it's the only folder on offer.
  claim if succeeds and new.root is none and result is :accepted(taken) {
    roots.find(starter, listing.checked(new.files)) is [only]
      and only.root == taken.plan.project.root
  }

  // It's never taken over another folder that ties with it, or that looks like the work.
  claim if succeeds and new.root is none and result is :accepted(taken) {
    (lookup, files) = (starter.lookup(), listing.checked(new.files))
    every root: Text {
      if roots.fits_best(lookup, files, root) or roots.looks_like_the_work(lookup, files, root) {
        root == taken.plan.project.root
      }
    }
  }

  // If one folder stands out, the student isn't asked.
  claim if succeeds and new.root is none {
    (lookup, files) = (starter.lookup(), listing.checked(new.files))
    every root: Text {
      if roots.stands_out(lookup, files, root) {
        result is :accepted(taken) and taken.plan.project.root == root
      }
    }
  }

  // Nor are they if they name the root.
  claim if succeeds and new.root is some(given) {
    result is :accepted(taken) and taken.plan.project.root == listing.clean_folder(given)
  }

  // The plan is for the whole of the listing that they sent.
  claim if succeeds and result is :accepted(taken) {
    taken.plan == plan.make(starter, listing.checked(new.files), taken.plan.project.root)
  }

  // A question has all that's on offer. If that's one folder, it has no work and a file outside it.
  claim if succeeds and result is :ask(question) {
    question.choices == roots.find(starter, listing.checked(new.files))
      and if question.choices is [only] {
        not only.has_work and question.listed.any(file => not file.path.starts_with(only.root))
      }
  }

  listed = listing.checked(new.files) catch e { fail intake.refusal(e) }
  if listed.is_empty() {
    fail error.bad_request("the listing has no files", code: "empty_listing")
  }

  if new.root is some(given) { return :accepted(accept(starter, listed, named_root(given))) }

  choices = roots.find(starter, listed)

  // If the folder is untouched, the work may be in any file outside it, whatever that's called.
  if choices is [only] and (only.has_work or listed.all(file => file.path.starts_with(only.root))) {
    return :accepted(accept(starter, listed, only.root))
  }

  :ask(Question { listed, choices })
}

fn start(
  caller: SignedIn<Text>,
  request: Request,
  id: Str,
  body: Later<NewSubmission>,
) -> Response {
  // An open assignment never changes, so the long work can be done before other writers wait.
  starter = database.read(request, state => state.open_kit(id))
  new = intake.read_listing(body)
  decision = request.compute(() => decide(starter, new))

  database.write(request, caller, (state, tx) => {
    new_id = tx.new_id()
    (stage, weight) = match decision {
      :accepted(accepted) => (save_plan(edit state, tx, new_id, accepted), accepted.weight())
      :ask(question) => {
        state.questions.insert(new_id, Private(tx.user_id, question))
        (Stage.choosing_root, quota.question_weight(question))
      }
    }

    submission = Submission { assignment: id, started_at: tx.now, stage, weight }
    state.submissions.insert(new_id, Private(tx.user_id, submission))

    viewer = access.writer_for(tx)
    quota.enforce(state, viewer)
    http.json_of(201, views.next_step(state, viewer, new_id))
  })
}

data ChosenRoot is Json { root: Text }

// Any folder in the listing may be chosen, and not only those that were offered.
fn choose_root(caller: SignedIn<Text>, request: Request, id: Str, chosen: ChosenRoot) -> Response {
  root = named_root(chosen.root)
  planned: Accepted? = database.read(request, state => {
    viewer = access.viewer_for(state, caller, id)
    submission = viewer.open(state.submissions.get(id))
    if submission.stage is not :choosing_root { return none }

    listed = viewer.open(state.questions.get(id)).listed
    if not listed.map(file => file.path[..]).is_sorted() { panic("a saved listing is sorted") }
    some(accept(state.kit_of(submission.assignment), listed, root))
  })

  database.write(request, caller, (state, tx) => {
    viewer = access.writer_for(tx)
    submission = viewer.open(state.submissions.get(id))
    if submission.stage is :choosing_root {
      accepted = planned else panic("a root is never unchosen")
      (stage, weight) = (save_plan(edit state, tx, id, accepted), accepted.weight())
      state.questions.remove(id)
      state.submissions.put(id, Private(tx.user_id, Submission { ..submission, stage, weight }))
      quota.enforce(state, viewer)
    } else if viewer.open(state.projects.get(id)).root != root {
      fail error.conflict("this submission already has another root", code: "root_is_chosen")
    }

    http.json_of(200, views.next_step(state, viewer, id))
  })
}

data Progress is Json { status: Status, remaining: Int }

// It's safe to send a file again, as when the reply was lost.
fn upload(
  caller: SignedIn<Text>,
  request: Request,
  id: Str,
  sha256: Str,
  body: Later<http.Body>,
) -> Response {
  file = intake.read_upload(request, body, sha256)
  database.write(request, caller, (state, tx) => {
    viewer = access.writer_for(tx)
    _ = viewer.open(state.submissions.get(id))
    if not state.vault.is_reserved(viewer.student(), id, file.content) { fail intake.not_needed() }

    // The student's other submissions may be waiting for the same bytes.
    for waiting in state.vault.fill(edit tx, viewer.student(), file) {
      var submission = viewer.open(state.submissions.get(waiting))
      submission.stage = submission.stage.after_an_arrival(tx.now)
      state.submissions.put(waiting, Private(tx.user_id, submission))
    }

    stage = viewer.open(state.submissions.get(id)).stage
    remaining = if stage is :uploading(missing) { missing } else { 0 }
    http.json_of(200, Progress { status: views.status_of(stage), remaining })
  })
}

fn show(caller: SignedIn<Text>, request: Request, id: Str) -> NextStep {
  database.read(request, state => views.next_step(state, access.viewer_for(state, caller, id), id))
}

fn withdraw(caller: SignedIn<Text>, request: Request, id: Str) -> Response {
  database.write(request, caller, (state, tx) => {
    viewer = access.writer_for(tx)
    submission = viewer.open(state.submissions.get(id))
    if submission.stage is not :choosing_root {
      sent = viewer.open(state.projects.get(id)).to_send(state.kit_of(submission.assignment))
      state.vault.release(viewer.student(), id, sent.map(file => file.content), tx.now)
    }

    state.submissions.remove(id)
    state.questions.remove(id)
    state.projects.remove(id)
    state.left_out.remove(id)
    http.empty(204)
  })
}

fn sweep(edit state: State, edit _tx: Tx, blob_id: Str) { state.vault.sweep(blob_id) }

// Withdrawing a submission, and sweeping away the bytes that nothing then uses.
import error
import server/http { Request, Response, SignedIn }
import server/jobs
import server/saved_state { Tx }
import server/verbs { Verbs }
import ./access
import ./standing
import ./state { database, is_recorded, State }
import ./turns { in_turn }

pub fn add_routes(edit router: http.Router<Text>) {
  router.write("DELETE /submissions/:id", withdraw)
  router.background(() => jobs.when_due(database, state => state.vault.sweep_times(), sweep))
}

fn withdraw(caller: SignedIn<Text>, request: Request, id: Str) -> Response {
  in_turn(caller.id, () => {
    database.write(request, caller, (state, tx) => {
      remove(edit state, tx, id)
      http.empty(204)
    })
  })
}

pub fn remove(edit state: State, tx: Tx, id: Str) {
  claim if standing.counts_past_deadline_spec(old state, tx.user_id, id, tx.now) { fails }
  claim every other: Text { other == id or state.keeps_submission(old state, other) }
  claim if succeeds { state.only_withdraws_from(old state) }
  claim if succeeds and (old state).is_valid() { state.is_valid() }

  viewer = access.writer_for(tx)
  submission = viewer.open(state.submissions.get(id))
  if standing.counts_past_deadline(state, viewer, id, tx.now) {
    fail error.conflict("this attempt counts, and its deadline has passed", code: "attempt_counts")
  }

  if submission.stage is not :choosing_root {
    sent = viewer.open(state.projects.get(id)).to_send(state.kit_of(submission.assignment))
    state.vault.release(viewer.student(), id, sent.map(file => file.content), tx.now)
  }

  state.submissions.remove(id)
  state.questions.remove(id)
  state.projects.remove(id)
  state.left_out.remove(id)
  prove state.differs_only_for(old state, id)
  prove if (old state).is_valid() { is_recorded(state.vault, id, none) }
}

fn sweep(edit state: State, edit _tx: Tx, blob_id: Str) { state.vault.sweep(blob_id) }

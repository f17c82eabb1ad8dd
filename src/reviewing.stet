// The routes for looking at what was handed in. Mentors see everyone's, and students their own.
import error
import json { Json }
import server/http { Request, SignedIn }
import server/verbs { Verbs }
import ./access
import ./plan { Plan }
import ./report { Report }
import ./standing
import ./state { database }
import ./views { Paging, Status }

pub fn add_routes(edit router: http.Router<Text>) {
  router.read("GET /assignments/:id/submissions", list)

  // A report has a line for each file in the listing.
  router.with(
    http.Options { cpu: 10s },
    group => group.read("GET /submissions/:id/report", show_report),
  )
}

data Listed {
  id: Text,
  student: Text,
  status: Status,
  late: Bool?,
  started_at: Moment,
  handed_in_at: Moment?,
}

data Submissions is Json { submissions: List<Listed>, next: Text? }

// The newest come first.
fn list(caller: SignedIn<Text>, request: Request, id: Str, paging: Paging) -> Submissions {
  members = database.members()
  database.read(request, state => {
    if not state.assignments.has(id) { fail error.not_found() }
    rows = if access.sees_everyone(caller) {
      state.submissions.all_with_key(it => it.assignment, id)
    } else {
      state.submissions.all_with_key(it => it.student, caller.id)
    }

    page = rows.reversed().page(paging.from, paging.limit, (submission_id, stored) => {
      viewer = access.viewer_for(state, caller, submission_id)
      submission = viewer.open(some(stored))
      if submission.assignment != id { return none }

      // This read began after `members` was taken, so it may have a student who has joined since.
      student = try members.get(stored.owner)
      Listed {
        id: submission_id,
        student: student.name,
        status: views.status_of(submission.stage),
        late: standing.is_late(state, viewer, submission),
        started_at: submission.started_at,
        handed_in_at: submission.stage.handed_in_at(),
      }
    })

    Submissions { submissions: page.items, next: page.next }
  })
}

fn show_report(caller: SignedIn<Text>, request: Request, id: Str) -> Report {
  database.read(request, state => {
    viewer = access.viewer_for(state, caller, id)
    if viewer.open(state.submissions.get(id)).stage is :choosing_root {
      fail error.conflict("the student has yet to choose the project's root", code: "no_root_yet")
    }

    project = viewer.open(state.projects.get(id))
    report.of(Plan { project, left_out: viewer.open(state.left_out.get(id)) })
  })
}

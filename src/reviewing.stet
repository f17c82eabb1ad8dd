// The routes for looking at what was handed in. Mentors see everyone's, and students their own.
import error
import server/http { Request, SignedIn }
import server/verbs { Verbs }
import ./access
import ./plan { Plan }
import ./report { Report }
import ./state { database }

pub fn add_routes(edit router: http.Router<Text>) {
  // A report has a line for each file in the listing.
  router.with(
    http.Options { cpu: 10s },
    group => group.read("GET /submissions/:id/report", show_report),
  )
}

fn show_report(caller: SignedIn<Text>, request: Request, id: Str) -> Report {
  database.read(request, state => {
    viewer = access.viewer_for(state, caller, id)
    if viewer.open(state.submissions.get(id)).stage is :choosing_root {
      fail error.conflict("the student has yet to choose the project's root", code: "no_root_yet")
    }

    project = viewer.open(state.projects.get(id))
    report.of(Plan { project, left_out: viewer.open(state.left_out.get(id)) })
  })
}

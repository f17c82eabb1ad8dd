// The routes by which a teacher changes when an assignment is due.
import error
import json { Json }
import server/http { Request, Response }
import server/verbs { Verbs }
import ./deadline { Deadline, GivenTime, Grace, usual_grace }
import ./roles { Teacher }
import ./state { database, State }

pub fn add_routes(edit router: http.Router<Text>) {
  router.write("PUT /assignments/:id/deadline", set_deadline)
  router.write("DELETE /assignments/:id/deadline", remove_deadline)
}

data NewDeadline is Json { due: GivenTime, grace_minutes: Grace = usual_grace }

fn set_deadline(teacher: Teacher, request: Request, id: Str, new: NewDeadline) -> Response {
  save_deadline(teacher, request, id, Deadline {
    due: new.due.moment,
    grace_minutes: new.grace_minutes,
  })
}

fn remove_deadline(teacher: Teacher, request: Request, id: Str) -> Response {
  save_deadline(teacher, request, id, none)
}

fn save_deadline(teacher: Teacher, request: Request, id: Str, new: Deadline?) -> Response {
  database.write(request, teacher.caller, (state, _) => {
    if not state.assignments.update(id, assignment => { assignment.deadline = new }) {
      fail error.not_found()
    }

    http.empty(204)
  })
}

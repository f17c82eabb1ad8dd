// The routes by which a teacher changes when an assignment is due, for everyone or for one member.
import error
import json { Json }
import server/http { Request, Response }
import server/private_rows { Private }
import server/verbs { Verbs }
import ./accounts
import ./deadline { Deadline, Extension, GivenTime, Grace, usual_grace }
import ./roles { Teacher }
import ./state { database, State }

pub fn add_routes(edit router: http.Router<Text>) {
  router.write("PUT /assignments/:id/deadline", set_deadline)
  router.write("DELETE /assignments/:id/deadline", remove_deadline)
  router.write("PUT /assignments/:id/extensions/:name", set_extension)
  router.write("DELETE /assignments/:id/extensions/:name", remove_extension)
}

data NewDeadline is Json { due: GivenTime, grace_minutes: Grace = usual_grace }

fn set_deadline(teacher: Teacher, request: Request, id: Str, new: NewDeadline) -> Response {
  save_deadline(teacher, request, id, Deadline {
    due: new.due.moment,
    grace_minutes: new.grace_minutes,
  })
}

fn remove_deadline(teacher: Teacher, request: Request, id: Str) -> Response {
  save_deadline(teacher, request, id, none)
}

fn save_deadline(teacher: Teacher, request: Request, id: Str, new: Deadline?) -> Response {
  database.write(request, teacher.caller, (state, _) => {
    if not state.assignments.update(id, assignment => { assignment.deadline = new }) {
      fail error.not_found()
    }

    http.empty(204)
  })
}

data NewExtension is Json { due: GivenTime }

fn set_extension(
  teacher: Teacher,
  request: Request,
  id: Str,
  name: Str,
  new: NewExtension,
) -> Response {
  save_extension(teacher, request, id, name, Extension { due: new.due.moment })
}

fn remove_extension(teacher: Teacher, request: Request, id: Str, name: Str) -> Response {
  save_extension(teacher, request, id, name, none)
}

fn save_extension(
  teacher: Teacher,
  request: Request,
  id: Str,
  name: Str,
  new: Extension?,
) -> Response {
  database.write(request, teacher.caller, (state, tx) => {
    if not state.assignments.has(id) { fail error.not_found() }

    member = accounts.member_named(tx.members, name)
    match new {
      some(extension) => state.extensions.put((id, member.id), Private(member.id, extension))
      none => state.extensions.remove((id, member.id))
    }

    http.empty(204)
  })
}

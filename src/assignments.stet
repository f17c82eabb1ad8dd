// The routes by which a teacher sets an assignment.
import json { Json }
import server/http { Request, Response }
import server/verbs { Verbs }
import ./roles { Teacher }
import ./state { Assignment, database, Title }

pub fn add_routes(edit router: http.Router<Text>) { router.write("POST /assignments", create) }

data NewAssignment is Json { title: Title }
data AssignmentView is Json { id: Text, title: Text }

fn create(teacher: Teacher, request: Request, new: NewAssignment) -> Response {
  database.write(request, teacher.caller, (state, tx) => {
    id = tx.new_id()
    state.assignments.insert(id, Assignment { title: new.title })
    http.json_of(201, AssignmentView { id, title: new.title })
  })
}

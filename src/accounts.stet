// Signing up, and logging in and out. Everyone is a student until a teacher gives them a role.
import error
import json { Json }
import server/http { Anyone, NoLimit, Request, Response, SignedIn, Staff }
import server/members { Member, Members }
import server/verbs { Verbs }
import ./roles { Role }
import ./state { database }

pub fn add_routes(edit router: http.Router<Text>) {
  router.write("POST /logout", log_out)
  router.write("PUT /members/:name/role", set_role)

  // These hash a password, so they get a longer time limit.
  router.with(members.slow, group => {
    group.write("POST /join", join)
    group.write("POST /login", log_in)
  })
}

// server/members limits the rate of these two itself.
fn join(_: Anyone<NoLimit>, request: Request) -> Response {
  members.sign_up_by_name(request, database)
}

fn log_in(_: Anyone<NoLimit>, request: Request) -> Response {
  members.log_in_by_name(request, database)
}

fn log_out(caller: SignedIn<Text>, request: Request) -> Response {
  members.log_out(request, caller, database)
}

// `by_name` would miss anyone whose name is an email address, since we confirm none.
pub fn member_named(everyone: Members, name: Str) -> Member {
  error.found(everyone.any_by_name(name))
}

data NewRole is Json { role: Role }

// The library refuses to change the role of another teacher, or the caller's own. It needs a Staff
// for that, which a Teacher can't supply, so this route checks for a teacher by hand.
fn set_role(caller: Staff<Text>, request: Request, name: Str, new: NewRole) -> Response {
  if caller.role < Role.teacher.rank { fail error.forbidden("only a teacher gives roles") }
  database.write(request, caller, (_, tx) => {
    member = member_named(tx.members, name)
    members.set_role(edit tx, member.id, new.role.rank, members.as_staff(caller), database)
    http.empty(204)
  })
}

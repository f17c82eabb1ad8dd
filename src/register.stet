// The route that gives one row for each student, with the attempt that counts.
import error
import json { Json }
import server/http { Request, SignedIn }
import server/members { Member }
import server/store
import server/verbs { Verbs }
import ./access { Viewer }
import ./deadline { is_as_good, is_on_time }
import ./roles { Role }
import ./standing { stored_attempt, stored_deadline }
import ./state { database, State }
import ./views { Paging, Summary }

pub fn add_routes(edit router: http.Router<Text>) {
  // Each row's summary is counted from its whole project.
  router.with(http.Options { cpu: 10s }, group => group.read("GET /assignments/:id/register", list))
}

type Outcome = on_time | late | unfinished | nothing

data Row {
  student: Text,
  due: Moment?,
  attempts: Int,
  state: Outcome,

  // These are about the attempt that counts.
  submission: Text? = none,
  handed_in_at: Moment? = none,
  project: Summary? = none,
  has_newer: Bool? = none,
}

fn row_of(state: State, member: Viewer, name: Str, assignment: Str) -> Row {
  spec limit = stored_deadline(state, member.student(), assignment)
  claim if succeeds { result.due == limit?.due }

  // Work that was on time is never displaced by a late attempt, an unfinished one or an older one.
  claim if succeeds {
    every id: Text {
      if stored_attempt(state, member.student(), assignment, id) is some(work)
          and is_on_time(work.submission, limit) {
        result.state == :on_time and result.submission is some(shown) and shown >= id
      }
    }
  }

  // What's shown is the member's own handed-in work, and is rightly called on time or late.
  claim if succeeds and result.submission is some(shown) {
    stored_attempt(state, member.student(), assignment, shown) is some(work)
      and work.submission.stage is :handed_in(finished)
      and result.handed_in_at == finished
      and result.state == if is_on_time(work.submission, limit) { :on_time } else { :late }
  }

  // No handed-in work is overlooked.
  claim if succeeds {
    every id: Text {
      if stored_attempt(state, member.student(), assignment, id) is some(other)
          and other.submission.stage is :handed_in(_) {
        result.submission is some(shown)
          and stored_attempt(state, member.student(), assignment, shown) is some(work)
          and is_as_good(work, other, limit)
      }
    }
  }

  own = standing.deadline_of(state, member, assignment)
  attempts = standing.attempts_of(state, member, assignment)
  bare = Row {
    student: name,
    due: own?.due,
    attempts: attempts.size,
    state: if attempts.is_empty() { :nothing } else { :unfinished },
  }

  counted = deadline.which_counts(attempts, own) else return bare
  Row {
    ..bare,
    state: if deadline.is_late(counted.submission, own) == true { :late } else { :on_time },
    submission: counted.id,
    handed_in_at: counted.submission.stage.handed_in_at(),
    project: views.summary_of(member.open(state.projects.get(counted.id))),
    has_newer: attempts.any(attempt => attempt.id > counted.id),
  }
}

// A table sorts the names by code point, and has the same cursors as the other lists.
fn by_name(shown: [Member]) -> store.Table<Text, Member, store.Unsaved> {
  var sorted: store.Table<Text, Member, store.Unsaved> = store.Table()
  for member in shown { sorted.insert(member.name, member) }
  sorted
}

data Register is Json { students: List<Row>, next: Text? }

fn list(caller: SignedIn<Text>, request: Request, id: Str, paging: Paging) -> Register {
  everyone = database.members()
  database.read(request, state => {
    if not state.assignments.has(id) { fail error.not_found() }
    shown: List<Member> = if access.sees_everyone(caller) {
      everyone.list().items
    } else {
      [error.found(everyone.get(caller.id))]
    }

    sorted = by_name(shown)
    page = sorted.all().page(paging.from, paging.limit, (name, member) => {
      row = row_of(state, access.viewer_of(caller, member.id), name, id)
      if member.role == Role.student.rank or row.attempts > 0 { some(row) } else { none }
    })

    Register { students: page.items, next: page.next }
  })
}

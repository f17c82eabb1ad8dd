// The routes by which a teacher sets an assignment. They list its starter kit, and upload the files
// that the reply asks for. It's open once those have all arrived.
import error
import format
import json { Json }
import server/http { Later, Request, Response, SignedIn }
import server/saved_state { Tx }
import server/verbs { Verbs }
import ./access { Viewer }
import ./deadline { Deadline, GivenTime, Grace, usual_grace }
import ./ignoring { Pattern }
import ./intake { Listing, Needed }
import ./kit { Kit }
import ./roles { Teacher }
import ./standing
import ./state { Assignment, AttemptLimit, database, State, Title }
import ./vault { Upload }
import ./views { Paging }
import ./writes

pub fn add_routes(edit router: http.Router<Text>) {
  router.with(intake.for_listings, group => group.write("POST /assignments", create))
  router.with(intake.for_files, group => group.write("PUT /assignments/:id/files/:sha256", upload))
  router.read("GET /assignments", list)
  router.read("GET /assignments/:id", show)
}

type RequiredPaths = List<Text> where it.size <= 1_000, "must have at most 1,000 paths"
type Patterns = List<Pattern> where it.size <= 500, "must have at most 500 patterns"

data NewAssignment {
  title: Title,
  starter: Listing,
  required: RequiredPaths = [],
  ignore: Patterns = [],
  due: GivenTime? = none,
  grace_minutes: Grace? = none,
  keep_attempts: AttemptLimit? = none,
}

NewAssignment is Json { null_is_none = false }

fn NewAssignment.deadline(self) -> Deadline? {
  if @due is none and @grace_minutes is not none {
    fail error.with_field(error.bad_request("can only be given with due"), "grace_minutes")
  }

  Deadline { due: (try @due).moment, grace_minutes: @grace_minutes else usual_grace }
}

// What's said of an assignment both in the list and by itself.
data Overview {
  id: Text,
  title: Text,
  is_open: Bool,
  due: Moment?,
  grace_minutes: Grace?,
  keep_attempts: AttemptLimit?,
}

fn overview_of(state: State, viewer: Viewer, id: Str, assignment: Assignment) -> Overview {
  deadline = standing.deadline_of(state, viewer, id)
  Overview {
    id,
    title: assignment.title,
    is_open: assignment.is_open(),
    due: deadline?.due,
    grace_minutes: deadline?.grace_minutes,
    keep_attempts: assignment.keep_attempts,
  }
}

data AssignmentView is Json {
  overview: format.Flat<Overview>,
  required: List<Text>,
  ignore: List<Pattern>,
  needed: List<Needed>,
}

fn view(state: State, viewer: Viewer, id: Str) -> AssignmentView {
  overview = format.Flat(overview_of(state, viewer, id, error.found(state.assignments.get(id))))
  starter = state.kit_of(id)
  needed = starter.to_send()
    .filter(file => state.vault.blob(id, file.content()) is none)
    .map(file => Needed { path: file.path, size: file.size, sha256: file.sha256 })

  AssignmentView { overview, required: starter.required, ignore: starter.ignore, needed }
}

// The claim can't be on Kit itself, since an earlier version may have stored unsafe ones.
type SafeKit { kit: Kit }
  claim @kit.unpacks_safely()

// Returns the kit, if it's within the limits and its zip would be safe to unpack.
fn accept(new: NewAssignment) -> SafeKit {
  starter = kit.checked(new.starter, new.required, new.ignore) catch e { fail intake.refusal(e) }
  intake.check_size(starter.files.map(file => (file.path[..], file.content())))
  SafeKit { kit: starter }
}

fn create(
  teacher: Teacher,
  request: Request,
  raw: Later<http.Body>,
  body: Later<NewAssignment>,
) -> Response {
  new = intake.read_listing(raw, body)
  deadline = new.deadline()
  accepted = request.compute(() => accept(new))
  id = writes.create(request, teacher.caller, (state, tx) => {
    save(edit state, edit tx, new.title, deadline, new.keep_attempts, accepted)
  })

  http.json_of(201, show(teacher.caller, request, id))
}

fn save(
  edit state: State,
  edit tx: Tx,
  title: Title,
  deadline: Deadline?,
  keep_attempts: AttemptLimit?,
  accepted: SafeKit,
) -> Text {
  claim if (old state).is_valid() { state.is_valid() }

  starter = accepted.kit

  // The claims on a plan's labels need this of every stored kit.
  paths = Set.of(starter.files.map(file => file.path))
  if paths.size != starter.files.size { panic("a checked kit has no path twice") }

  id = state.unused_id(edit tx)
  missing = state.vault.reserve(id, id, starter.to_send().map(file => file.content()))
  state.assignments.insert(id, Assignment { title, missing, deadline, keep_attempts })
  state.kits.insert(id, starter)
  id
}

data Progress is Json { is_open: Bool, remaining: Int }

fn upload(
  teacher: Teacher,
  request: Request,
  id: Str,
  sha256: Str,
  body: Later<http.Body>,
) -> Response {
  file = intake.read_upload(request, body, sha256)
  writes.put(request, teacher.caller, (state, tx) => {
    assignment = receive(edit state, edit tx, id, file)
    http.json_of(200, Progress { is_open: assignment.is_open(), remaining: assignment.missing })
  })
}

fn receive(edit state: State, edit tx: Tx, id: Str, file: Upload) -> Assignment {
  claim if succeeds and (old state).is_valid() { state.is_valid() }

  var assignment = error.found(state.assignments.get(id))
  if not state.vault.is_reserved(id, id, file.content) { fail intake.not_needed() }

  waiting = state.vault.fill(edit tx, id, file)
  if waiting.any(user => user != id) { panic("only its assignment waits for a starter file") }
  if waiting.has(id) {
    assignment.missing -= 1
    state.assignments.put(id, assignment)
  }

  assignment
}

fn show(caller: SignedIn<Text>, request: Request, id: Str) -> AssignmentView {
  database.read(request, state => view(state, access.viewer_of(caller, caller.id), id))
}

data Assignments is Json { assignments: List<Overview>, next: Text? }

// The newest come first.
fn list(caller: SignedIn<Text>, request: Request, paging: Paging) -> Assignments {
  database.read(request, state => {
    page = state.assignments.all().reversed().page(paging.from, paging.limit, (id, assignment) => {
      overview_of(state, access.viewer_of(caller, caller.id), id, assignment)
    })

    Assignments { assignments: page.items, next: page.next }
  })
}

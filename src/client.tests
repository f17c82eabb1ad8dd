// What a teacher's or a student's client does, for the tests that run the server.
import crc
import json
import time
import server/scenarios { anonymous, as_user, Reply, TestClient }
import ./ignoring { Pattern }
import ./listing { Content, File }
import ./samples { app_with, filler, Folder, given_files, written }

pub fn sign_up(name: Str) -> TestClient {
  as_user(name).with_login(anonymous().post("/join", "name={name}&password={name}+password", :form))
}

pub fn log_in(name: Str) -> TestClient {
  as_user(name)
    .with_login(anonymous().post("/login", "name={name}&password={name}+password", :form))
}

pub fn appoint_mentor(teacher: TestClient, name: Str) -> TestClient {
  mentor = sign_up(name)
  expect teacher.put("/members/{name}/role", `{"role":"mentor"}`).status() == 204
  mentor
}

// Returns one field of each item in a list.
pub fn column(reply: Reply, list: Str, field: Str) -> List<Text> {
  List.filled_by(reply.int_at("{list}.size"), at => reply.text_at("{list}.{at}.{field}"))
}

pub fn reasons(report: Reply, group: Str) -> List<Text> {
  whys = column(report, group, "why")
  paths = column(report, group, "path")
  List.filled_by(paths.size, at => "{paths[at]}: {whys[at]}")
}

// Returns the path that's at fault.
pub fn bad_path_in(refusal: Reply) -> Text {
  expect refusal.status() == 400 and refusal.text_at("error") == "bad_path"
  (path, message) = (refusal.text_at("field"), refusal.text_at("message"))
  expect message.starts_with("{path}: ") and message.contains("rename")
  path
}

// The folder as it's given, whether or not the server would accept it.
pub fn listed(folder: Folder) -> List<File> {
  folder.map(((path, text)) => samples.file(path, text))
}

// `address` is that of an assignment or a submission.
pub fn send_file(client: TestClient, address: Str, text: Str) -> Reply {
  client.call_with_bytes("PUT", "{address}/files/{Content.of(text).sha256}", text)
}

pub fn assignment_body(
  starter: Folder = samples.starter,
  required: [Text] = samples.required,
  ignore: [Pattern] = samples.ignore,
  keep_attempts: Int? = none,
) -> Text {
  body = json.object()
    .put("title", "Quiz")
    .put("starter", listed(starter))
    .put("required", required)
    .put("ignore", ignore)
  if keep_attempts is some(keep) { body.put("keep_attempts", keep).finish() } else { body.finish() }
}

pub fn post_assignment_with(teacher: TestClient, fields: Str) -> Reply {
  teacher.post("/assignments", `{"title":"App","starter":[],` + fields + "}")
}

// Returns the assignment's address.
pub fn set_assignment(
  teacher: TestClient,
  starter: Folder,
  required: [Text],
  ignore: [Pattern],
  keep_attempts: Int? = none,
) -> Text {
  made = teacher.post("/assignments", assignment_body(starter, required, ignore, keep_attempts))
  address = "/assignments/{made.text_at("id")}"
  for (_, text) in starter { expect send_file(teacher, address, text).status() == 200 }
  address
}

pub fn set_quiz(teacher: TestClient) -> Text {
  set_assignment(teacher, samples.starter, samples.required, samples.ignore)
}

pub fn set_app(
  teacher: TestClient,
  required: [Text] = ["app.py"],
  ignore: [Pattern] = ["venv/", "tmp/"],
  keep_attempts: Int? = none,
) -> Text {
  set_assignment(teacher, [("app.py", "# TODO")], required, ignore, keep_attempts)
}

// The kit is a git repository, listed whole.
pub fn set_repository(teacher: TestClient) -> Text {
  set_assignment(teacher, given_files + app_with("# TODO") + filler(".git/"), ["app.py"], [])
}

pub fn set_built_site(teacher: TestClient, ignore: [Pattern]) -> Text {
  given = written(["README.md", "dist/app.js", "dist/x.js"])
  set_assignment(teacher, given, ["dist/app.js"], ignore)
}

pub fn new_year(year: Int) -> Text { "{year}-01-01T00:00:00.000Z" }

// A scene starts just after 09:00.
pub const in_half_an_hour = "2027-03-01T09:30:00Z"

pub fn moment_of(text: Str) -> Moment { time.parse(text) else panic("{text} is a time") }

pub fn set_deadline(teacher: TestClient, assignment: Str, due: Str, grace_minutes: Int = 60) {
  body = json.object().put("due", due).put("grace_minutes", grace_minutes).finish()
  expect teacher.put("{assignment}/deadline", body).status() == 204
}

pub fn extend(teacher: TestClient, assignment: Str, name: Str, due: Str) {
  body = json.object().put("due", due).finish()
  expect teacher.put("{assignment}/extensions/{name.percent_encode()}", body).status() == 204
}

pub fn listing_body(files: [File], root: Str? = none) -> Text {
  body = json.object().put("files", files)
  if root is some(given) { body.put("root", given).finish() } else { body.finish() }
}

// This can list files that are too large to write out.
pub fn submit_files(
  student: TestClient,
  assignment: Str,
  files: [File],
  root: Str? = none,
) -> Reply {
  student.post("{assignment}/submissions", listing_body(files, root))
}

pub fn submit(student: TestClient, assignment: Str, folder: Folder, root: Str? = none) -> Reply {
  submit_files(student, assignment, listed(folder), root)
}

pub fn address_of(submitted: Reply) -> Text { "/submissions/{submitted.text_at("id")}" }

// Returns the address of each submission on a page of them.
pub fn addresses_on(page: Reply) -> List<Text> {
  column(page, "submissions", "id").map(id => "/submissions/{id}")
}

pub fn choose(student: TestClient, address: Str, root: Str) -> Reply {
  student.put("{address}/root", json.object().put("root", root).finish())
}

// Uploads each file of the folder that a reply asks for.
pub fn send_needed(student: TestClient, asking: Reply, folder: Folder) {
  for sha256 in column(asking, "needed", "sha256") {
    (_, text) = folder.first_where(((_, text)) => Content.of(text).sha256 == sha256)
      else panic("only a listed file is asked for")
    expect send_file(student, address_of(asking), text).status() == 200
  }
}

// Returns the submission's address.
pub fn hand_in(student: TestClient, assignment: Str, folder: Folder) -> Text {
  asking = submit(student, assignment, folder)
  send_needed(student, asking, folder)
  address_of(asking)
}

pub fn expect_it_stays(student: TestClient, address: Str) {
  refusal = student.delete(address)
  expect refusal.status() == 409 and refusal.text_at("error") == "attempt_counts"
  expect student.get("{address}/project.zip").status() == 200
}

fn number_at(bytes: [u8], at: Int, size: Int) -> Int {
  var number = 0
  for byte in bytes[at..at + size].reversed() { number = number * 256 + byte }
  number
}

// Reads an archive through its directory, as an unzip program does.
pub fn unzip(reply: Reply) -> Folder {
  archive = reply.bytes()
  end = archive.size - 22
  expect reply.status() == 200 and archive[end..].starts_with("PK\u{5}\u{6}")

  var folder: Folder = [], at = number_at(archive, end + 16, 4)
  for _ in 0..number_at(archive, end + 10, 2) {
    path = archive[at + 46..][..number_at(archive, at + 28, 2)]
    local = archive[number_at(archive, at + 42, 4)..]
    expect local[4..30] == archive[at + 6..at + 32] and local[30..].starts_with(path)

    bytes = local[30 + path.size..][..number_at(archive, at + 24, 4)]
    expect crc.crc32(0, bytes) == number_at(archive, at + 16, 4)
    folder.push((path.utf8_lossy(), bytes.utf8_lossy()))
    at += 46 + path.size
  }

  expect at == end
  folder
}

// What a teacher's or a student's client does, for the tests that run the server.
import crc
import json
import server/scenarios { Reply, TestClient, anonymous, as_user }
import ./ignoring { Pattern }
import ./listing { Content }
import ./samples { Folder }

pub fn sign_up(name: Str) -> TestClient {
  as_user(name).with_login(anonymous().post("/join", "name={name}&password={name}+password", :form))
}

pub fn log_in(name: Str) -> TestClient {
  as_user(name)
    .with_login(anonymous().post("/login", "name={name}&password={name}+password", :form))
}

// The folder as it's given, whether or not the server would accept it.
pub fn listed(folder: Folder) -> List<listing.File> {
  folder.map(((path, text)) => samples.file(path, text))
}

pub fn assignment_body(
  starter: Folder = samples.starter,
  required: [Text] = samples.required,
  ignore: [Pattern] = samples.ignore,
  keep_attempts: Int? = none,
) -> Text {
  body = json.object()
    .put("title", "Quiz")
    .put("starter", listed(starter))
    .put("required", required)
    .put("ignore", ignore)
  if keep_attempts is some(keep) { body.put("keep_attempts", keep).finish() } else { body.finish() }
}

// `address` is that of an assignment or a submission.
pub fn send_file(client: TestClient, address: Str, text: Str) -> Reply {
  client.call_with_bytes("PUT", "{address}/files/{Content.of(text).sha256}", text)
}

// Returns one field of each item in a list.
pub fn column(reply: Reply, list: Str, field: Str) -> List<Text> {
  List.filled_by(reply.int_at("{list}.size"), at => reply.text_at("{list}.{at}.{field}"))
}

// Returns the assignment's address.
pub fn set_assignment(
  teacher: TestClient,
  starter: Folder,
  required: [Text],
  ignore: [Pattern],
  keep_attempts: Int? = none,
) -> Text {
  made = teacher.post("/assignments", assignment_body(starter, required, ignore, keep_attempts))
  address = "/assignments/{made.text_at("id")}"
  for (_, text) in starter { expect send_file(teacher, address, text).status() == 200 }
  address
}

pub fn set_quiz(teacher: TestClient) -> Text {
  set_assignment(teacher, samples.starter, samples.required, samples.ignore)
}

pub fn submit(student: TestClient, assignment: Str, folder: Folder) -> Reply {
  student.post("{assignment}/submissions", json.object().put("files", listed(folder)).finish())
}

pub fn address_of(submitted: Reply) -> Text { "/submissions/{submitted.text_at("id")}" }

// Uploads each file of the folder that a reply asks for.
pub fn send_needed(student: TestClient, asking: Reply, folder: Folder) {
  for sha256 in column(asking, "needed", "sha256") {
    (_, text) = folder.first_where(((_, text)) => Content.of(text).sha256 == sha256)
      else panic("only a listed file is asked for")
    expect send_file(student, address_of(asking), text).status() == 200
  }
}

// Returns the submission's address.
pub fn hand_in(student: TestClient, assignment: Str, folder: Folder) -> Text {
  asking = submit(student, assignment, folder)
  send_needed(student, asking, folder)
  address_of(asking)
}

fn number_at(bytes: [u8], at: Int, size: Int) -> Int {
  var number = 0
  for byte in bytes[at..at + size].reversed() { number = number * 256 + byte }
  number
}

// Reads an archive through its directory, as an unzip program does.
pub fn unzip(reply: Reply) -> Folder {
  archive = reply.bytes()
  end = archive.size - 22
  expect reply.status() == 200 and archive[end..].starts_with("PK\u{5}\u{6}")

  var folder: Folder = [], at = number_at(archive, end + 16, 4)
  for _ in 0..number_at(archive, end + 10, 2) {
    path = archive[at + 46..][..number_at(archive, at + 28, 2)]
    local = archive[number_at(archive, at + 42, 4)..]
    expect local[4..30] == archive[at + 6..at + 32] and local[30..].starts_with(path)

    bytes = local[30 + path.size..][..number_at(archive, at + 24, 4)]
    expect crc.crc32(0, bytes) == number_at(archive, at + 16, 4)
    folder.push((path.utf8_lossy(), bytes.utf8_lossy()))
    at += 46 + path.size
  }

  expect at == end
  folder
}

// A class with one assignment, for the tests that follow several attempts at it.
import json
import server/scenarios { Reply, TestClient }
import ./client {
  address_of, addresses_on, appoint_mentor, hand_in, log_in, set_app, sign_up, submit,
}
import ./samples { app_with }

pub data Class {
  app: Text,
  teacher: TestClient,
  mentor: TestClient,
  omar: TestClient,
  lina: TestClient,
  hala: TestClient,
}

// Sami is a student too, and never sends anything.
pub fn new_class(keep_attempts: Int? = none) -> Class {
  teacher = log_in("rania")
  (_, omar, lina, hala) = (sign_up("sami"), sign_up("omar"), sign_up("lina"), sign_up("hala"))
  Class {
    app: set_app(teacher, keep_attempts: keep_attempts),
    mentor: appoint_mentor(teacher, "nour"),
    teacher,
    omar,
    lina,
    hala,
  }
}

// Sends a listing whose app.py has this text, and returns the submission's address.
pub fn Class.list(self, student: TestClient, text: Str) -> Text {
  address_of(submit(student, @app, app_with(text)))
}

pub fn Class.hand_in(self, student: TestClient, text: Str) -> Text {
  hand_in(student, @app, app_with(text))
}

// Returns the addresses of the submissions that the reader is shown, with the newest first.
pub fn Class.kept(self, reader: TestClient) -> List<Text> {
  addresses_on(reader.get("{@app}/submissions"))
}

pub fn Class.newest_line(self, field: Str) -> Text {
  @mentor.get("{@app}/submissions").text_at("submissions.0.{field}")
}

pub data ShownRow {
  student: Text,
  due: Text? = none,
  attempts: Int,
  state: Text,
  submission: Text? = none,
  has_newer: Bool? = none,
}

pub ShownRow is json.Json { null_is_none = false }

pub fn rows_in(reply: Reply) -> List<ShownRow> {
  json.decode<List<ShownRow>>(reply.json_at("students")) catch e { panic("{e}") }
}

pub fn Class.row(self, name: Str) -> ShownRow {
  rows_in(@mentor.get("{@app}/register")).first_where(row => row.student == name)
    else panic("{name} has a row")
}

// Returns the row's state, the address of the attempt that counts, and whether there's a newer one.
pub fn Class.counted(self, name: Str) -> (Text, Text, Bool?) {
  row = @row(name)
  (row.state, "/submissions/{row.submission else panic("an attempt counts")}", row.has_newer)
}

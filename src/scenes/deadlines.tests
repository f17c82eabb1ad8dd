// Setting deadlines and extensions, and what they make late.
import json
import time
import server/scenarios { power_loss, start, TestClient, wait }
import ../classroom { Class, new_class, rows_in, ShownRow }
import ../client {
  address_of, appoint_mentor, assignment_body, choose, extend, log_in, moment_of, new_year,
  post_assignment_with, send_file, set_app, set_deadline, sign_up, submit,
}
import ../main { with_server }
import ../samples { app_with, inside }

// A field that has no value has to be left out, and not be null.
data ShownDeadline { due: Text? = none, grace_minutes: Int? = none }
ShownDeadline is json.Json { null_is_none = false }

// Returns the newest assignment's deadline, which has to be the same in the list.
fn shown_deadline(client: TestClient, assignment: Str) -> ShownDeadline {
  shown = json.decode<ShownDeadline>(client.get(assignment).body) catch e { panic("{e}") }
  expect json.try_decode<ShownDeadline>(client.get("/assignments").json_at("assignments.0"))
    == shown
  shown
}

test "a deadline is set with its assignment, replaced and removed" with scenarios {
  with_server(() => {
    (teacher, omar) = (log_in("rania"), sign_up("omar"))
    made = post_assignment_with(teacher, `"due":"2020-01-01T00:00:00Z"`)
    expect made.text_at("due") == new_year(2020) and made.int_at("grace_minutes") == 60

    strict = post_assignment_with(teacher, `"due":"2020-01-01T00:00:00Z","grace_minutes":0`)
    app = "/assignments/{strict.text_at("id")}"
    expect shown_deadline(omar, app) == ShownDeadline { due: new_year(2020), grace_minutes: 0 }

    set_deadline(teacher, app, new_year(2098), 10_080)
    expect shown_deadline(omar, app) == ShownDeadline { due: new_year(2098), grace_minutes: 10_080 }

    for _ in 0..2 {
      expect teacher.put("{app}/deadline", `{"due":"2099-01-01T23:00:00+03:00"}`).status() == 204
      expect shown_deadline(omar, app)
        == ShownDeadline { due: "2099-01-01T20:00:00.000Z", grace_minutes: 60 }
    }

    for _ in 0..2 {
      expect teacher.delete("{app}/deadline").status() == 204
      expect shown_deadline(omar, app) == ShownDeadline {}
    }
  })
}

test "a deadline outlasts its kit's upload, and a repeat of an earlier one" with scenarios {
  with_server(() => {
    teacher = log_in("rania")
    quiz =
      "/assignments/{teacher.post("/assignments", assignment_body([("a", "A")])).text_at("id")}"
    keyed = teacher.with_header("idempotency-key", "k")
    set_deadline(keyed, quiz, new_year(2098))
    set_deadline(teacher, quiz, new_year(2099))
    set_deadline(keyed, quiz, new_year(2098))
    expect send_file(teacher, quiz, "A").status() == 200
    expect shown_deadline(teacher, quiz).due == new_year(2099)
  })
}

test "an assignment that isn't open has deadlines and a register, but no starter.zip"
    with scenarios {
  with_server(() => {
    (teacher, omar) = (log_in("rania"), sign_up("omar"))
    made = teacher.post("/assignments", assignment_body(app_with("# TODO"), ["app.py"], []))
    app = "/assignments/{made.text_at("id")}"
    archive = omar.get("{app}/starter.zip")
    expect archive.status() == 409 and archive.text_at("error") == "not_open"

    set_deadline(teacher, app, "2098-01-01T00:00:00Z")
    extend(teacher, app, "omar", "2099-01-01T00:00:00Z")
    expect rows_in(omar.get("{app}/register"))
      == [ShownRow { student: "omar", due: new_year(2099), attempts: 0, state: "nothing" }]
  })
}

test "a deadline is refused if it's bad, or isn't a teacher's" with scenarios {
  with_server(() => {
    teacher = log_in("rania")
    app = set_app(teacher)
    set_deadline(teacher, app, new_year(2098), 5)

    due = `"due":"2099-01-01T23:00:00Z"`
    for other in [sign_up("omar"), appoint_mentor(teacher, "nour")] {
      expect other.put("{app}/deadline", "\{{due}}").status() == 403
      expect other.delete("{app}/deadline").status() == 403
    }

    expect teacher.put("{app}/deadline", `{}`).status() == 400
    bad_graces =
      ["-1", "10081", "1.5", `"5"`, "null"].map(grace => due + `,"grace_minutes":` + grace)
    bad_dues: List<Text> = [
      `"due":"2099-01-01T23:00:00"`,
      `"due":5`,
      `"due":null`,
      `"grace_minutes":60`,
    ]
    for fields in bad_graces + bad_dues {
      expect teacher.put("{app}/deadline", "\{{fields}}").status() == 400
      expect post_assignment_with(teacher, fields).status() == 400
    }

    expect teacher.put("/assignments/none/deadline", "\{{due}}").status() == 404
    expect teacher.delete("/assignments/none/deadline").status() == 404
    expect shown_deadline(teacher, app) == ShownDeadline { due: new_year(2098), grace_minutes: 5 }
    expect teacher.get("/assignments").int_at("assignments.size") == 1
  })
}

test "a member's deadline is the later of the assignment's and their extension" with scenarios {
  with_server(() => {
    Class { app, teacher, mentor, omar, lina, .. } = new_class()
    set_deadline(teacher, app, new_year(2098), 5)
    for _ in 0..2 { extend(teacher, app, "omar", new_year(2099)) }
    extend(teacher, app, "lina", new_year(2020))
    power_loss()
    start([])
    expect shown_deadline(omar, app) == ShownDeadline { due: new_year(2099), grace_minutes: 5 }
    for other in [lina, mentor] { expect shown_deadline(other, app).due == new_year(2098) }
    for (student, name, year) in [(omar, "omar", 2099), (lina, "lina", 2098)] {
      own = ShownRow { student: name, due: new_year(year), attempts: 0, state: "nothing" }
      expect rows_in(student.get("{app}/register")) == [own]
      expect rows_in(mentor.get("{app}/register")).has(own)
    }

    expect teacher.delete("{app}/deadline").status() == 204
    expect shown_deadline(omar, app) == ShownDeadline {}
    set_deadline(teacher, app, new_year(2098))
    expect teacher.delete("{app}/extensions/lina").status() == 204
    expect shown_deadline(omar, app).due == new_year(2099)

    for _ in 0..2 {
      expect teacher.delete("{app}/extensions/omar").status() == 204
      expect shown_deadline(omar, app).due == new_year(2098)
    }
  })
}

test "an extension is for one assignment, and reaches a member with any name" with scenarios {
  with_server(() => {
    teacher = log_in("rania")
    (app, other_app) = (set_app(teacher), set_app(teacher))
    for assignment in [app, other_app] { set_deadline(teacher, assignment, new_year(2098)) }
    for name in ["عمر خالد", "Sami", "omar@example.com", "50% + 1?"] {
      student = sign_up(name.percent_encode())
      extend(teacher, app, name.lower_ascii(), new_year(2099))
      expect student.get(app).text_at("due") == new_year(2099)
      expect student.get(other_app).text_at("due") == new_year(2098)
    }
  })
}

test "an extension is refused if it's bad, or isn't a teacher's" with scenarios {
  with_server(() => {
    Class { app, teacher, mentor, omar, .. } = new_class()
    set_deadline(teacher, app, new_year(2020))
    extend(teacher, app, "omar", new_year(2098))

    (omars, body) = ("{app}/extensions/omar", `{"due":"2099-01-01T23:00:00Z"}`)
    for other in [omar, mentor] {
      expect other.put(omars, body).status() == 403 and other.delete(omars).status() == 403
    }

    for bad in [`{}`, `{"due":null}`, `{"due":"2099-01-01T23:00:00"}`] {
      expect teacher.put(omars, bad).status() == 400
    }

    for unknown in ["{app}/extensions/nobody", "/assignments/none/extensions/omar"] {
      expect teacher.put(unknown, body).status() == 404 and teacher.delete(unknown).status() == 404
    }

    expect shown_deadline(omar, app).due == new_year(2098)
  })
}

// Whether Omar's only submission is late, which every reply about it has to agree on.
fn Class.says_late(self, address: Str, text: Str) -> Bool {
  late = @omar.get(address).json_at("late")
  for reply in [@mentor.get(address), send_file(@omar, address, text), choose(@omar, address, "")] {
    expect reply.json_at("late") == late
  }

  for reader in [@omar, @mentor] {
    expect reader.get("{@app}/submissions").json_at("submissions.0.late") == late
  }

  expect @row("omar").state == if late == "true" { "late" } else { "on_time" }
  late == "true"
}

fn Class.what_was_handed_in(self, address: Str) -> (List<u8>, List<Text>) {
  times = [@newest_line("started_at"), @newest_line("handed_in_at")]
  (@mentor.get("{address}/project.zip").bytes(), times + [@mentor.get("{address}/report").body])
}

test "today's deadline decides what's late, and changes nothing else" with scenarios {
  with_server(() => {
    class = new_class()
    Class { app, teacher, omar, .. } = class
    address = class.list(omar, "A")
    wait(1s)
    expect send_file(omar, address, "A").json_at("late") == "false"

    (started, before) = (class.newest_line("started_at"), class.what_was_handed_in(address))
    just_before = time.format(moment_of(started) - 1ms)
    for (due, grace_minutes, is_late) in [
      (started, 1, false),
      (started, 0, true),
      (just_before, 60, true),
    ] {
      set_deadline(teacher, app, due, grace_minutes)
      expect class.says_late(address, "A") == is_late
      expect class.what_was_handed_in(address) == before
    }

    // It's the student's extension that decides, and not the reader's.
    for name in ["nour", "omar"] {
      extend(teacher, app, name, started)
      expect class.says_late(address, "A") == (name == "nour")
      expect teacher.delete("{app}/extensions/{name}").status() == 204
    }

    expect teacher.delete("{app}/deadline").status() == 204
    expect not class.says_late(address, "A") and shown_deadline(omar, app) == ShownDeadline {}
    expect class.row("omar").due is none
    expect class.what_was_handed_in(address) == before
  })
}

test "late work is accepted, and is only called late once it's handed in" with scenarios {
  with_server(() => {
    Class { app, teacher, omar, .. } = new_class()
    set_deadline(teacher, app, new_year(2020))
    untouched = app_with("# TODO")
    asked = submit(omar, app, inside("a/", untouched) + inside("b/", untouched))
    for reply in [asked, submit(omar, app, app_with("A")), omar.get("{app}/submissions")] {
      expect not reply.contains(`"late"`)
    }

    for reply in [choose(omar, address_of(asked), "a"), submit(omar, app, untouched)] {
      expect reply.text_at("status") == "handed_in" and reply.json_at("late") == "true"
    }
  })
}

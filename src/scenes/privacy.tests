// What a classmate can reach or learn. These tests find the routes for themselves, and try them
// all.
import json
import server/access_test { Customer }
import server/request_search
import server/scenarios { anonymous, TestClient }
import server/two_worlds
import ../client {
  address_of, choose, column, extend, hand_in, log_in, new_year, set_deadline, set_quiz, sign_up,
  submit,
}
import ../main { with_server }
import ../samples { homework, inside, two_tries }

// The whole school shares its assignments, and each student is a customer of their own.
fn with_school(scene: fn()) {
  with_server(() => {
    _ = set_quiz(log_in("rania"))
    scene()
  })
}

// That's the oldest assignment, since the tests below have the teacher set others.
fn school_quiz(client: TestClient) -> Text {
  ids = column(client.get("/assignments?limit=200"), "assignments", "id")
  "/assignments/{ids.last() else panic("the quiz has been set")}"
}

fn set_up_student(name: Str) -> Customer {
  (student, spare) = (sign_up(name), log_in(name))
  quiz = school_quiz(student)
  _ = hand_in(student, quiz, inside("{name}/", homework + [("by {name}.txt", "written by {name}")]))
  _ = choose(student, address_of(submit(student, quiz, two_tries)), "b")
  _ = submit(student, quiz, inside("{name}/", two_tries))
  _ = submit(student, quiz, inside("{name}/", homework + [(name, "unsent")]), root: name)

  teacher = log_in("rania")
  for role in ["mentor", "student"] {
    _ = teacher.put("/members/{name}/role", json.object().put("role", role).finish())
  }

  set_deadline(teacher, quiz, new_year(2020))
  extend(teacher, quiz, name, new_year(2099))

  Customer {
    people: [student],
    staff: [teacher],
    staff_only: [
      "POST /assignments",
      "PUT /assignments/:id/files/:sha256",
      "PUT /members/:name/role",
      "/assignments/:id/deadline",
      "/assignments/:id/extensions/*",
    ],
    leavers: [(spare, spare.new_request("POST", "/logout", ""))],
  }
}

test "each route keeps students apart" with scenarios {
  set_time_limit(5m)
  access_test.run(with_school, set_up_student, [:shared_reply("GET /assignments/:id")])
}

test "no sequence of requests breaks a rule" (seed: request_search.Seed) with scenarios {
  set_time_limit(120s)
  request_search.run(with_school, seed, set_up_student)
}

// This shows `two_worlds` how to call these routes.
fn try_to_remove_deadlines(outsiders: [TestClient], assignment: Str) {
  for outsider in outsiders {
    for part in ["deadline", "extensions/omar"] { _ = outsider.delete("{assignment}/{part}") }
  }
}

test "a classmate can't tell what Omar has handed in" with scenarios {
  set_time_limit(120s)
  two_worlds.run(with_school, worlds => {
    (omar, huda) = (sign_up("omar"), sign_up("huda"))
    quiz = school_quiz(omar)
    _ = submit(huda, quiz, homework)
    _ = choose(huda, address_of(submit(huda, quiz, two_tries)), "a")
    try_to_remove_deadlines([huda, anonymous()], quiz)
    _ = worlds.secretly(
      owner: omar,
      outsiders: [huda, anonymous()],
      () => omar.get(hand_in(omar, quiz, homework)),
    )
  })
}

test "a classmate can't tell that Omar has an extension" with scenarios {
  set_time_limit(120s)
  two_worlds.run(with_school, worlds => {
    (teacher, omar, huda) = (log_in("rania"), sign_up("omar"), sign_up("huda"))
    quiz = school_quiz(omar)
    set_deadline(teacher, quiz, new_year(2020))
    for student in [omar, huda] { _ = hand_in(student, quiz, homework) }
    _ = choose(huda, address_of(submit(huda, quiz, two_tries)), "a")
    try_to_remove_deadlines([huda, anonymous()], quiz)
    _ = worlds.secretly(owner: omar, outsiders: [huda, anonymous()], () => {
      extend(teacher, quiz, "omar", new_year(2099))
      omar.get(quiz)
    })
  })
}

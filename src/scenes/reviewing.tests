// Looking at what was handed in: the zip, the report and the list of submissions.
import server/scenarios
import ../classroom { Class, new_class }
import ../client {
  address_of, addresses_on, appoint_mentor, column, hand_in, log_in, reasons, set_app, set_quiz,
  sign_up, submit, unzip,
}
import ../main { with_server }
import ../samples { Folder, homework, messy, starter, two_tries }

test "a mentor downloads the project, without the starter file that was deleted" with scenarios {
  with_server(() => {
    (teacher, omar) = (log_in("rania"), sign_up("omar"))
    archive = "{hand_in(omar, set_quiz(teacher), messy)}/project.zip"
    lina = appoint_mentor(teacher, "lina")
    expect unzip(lina.get(archive)) == homework
    expect unzip(omar.get(archive)) == homework
    expect sign_up("huda").get(archive).status() == 404

    expect teacher.put("/members/lina/role", `{"role":"student"}`).status() == 204
    expect lina.get(archive).status() == 404
  })
}

test "moved, copied, empty and large files are all reproduced" with scenarios {
  with_server(() => {
    folder: Folder = [
      ("README.md", "// TODO"),
      ("a copy", "twice"),
      ("empty", ""),
      ("large", "0123456".repeat(100_000)),
      ("lib/app.js", "// TODO"),
      ("lib/copy", "twice"),
    ]

    omar = sign_up("omar")
    expect unzip(omar.get("{hand_in(omar, set_quiz(log_in("rania")), folder)}/project.zip"))
      == folder
  })
}

test "a project can't be downloaded until all of it has arrived" with scenarios {
  with_server(() => {
    teacher = log_in("rania")
    address = address_of(submit(sign_up("omar"), set_quiz(teacher), each(messy, two_tries)))
    expect teacher.get("{address}/project.zip").text_at("error") == "not_handed_in"
  })
}

test "a mentor sees what was added, changed, removed or left out, and why" with scenarios {
  with_server(() => {
    (teacher, omar) = (log_in("rania"), sign_up("omar"))
    quiz = set_quiz(teacher)
    address = hand_in(omar, quiz, messy)
    report = appoint_mentor(teacher, "lina").get("{address}/report")
    expect report.text_at("root") == "Desktop/quiz/"
    expect reasons(report, "added") == [
      "src/أسئلة.js: not in the starter kit",
      "test.log: not in the starter kit, and required, so kept despite the pattern *.log",
    ]

    expect reasons(report, "changed") == ["index.html: differs from the starter kit's"]
    expect column(report, "unchanged", "path") == ["README.md", "src/app.js"]
    expect reasons(report, "removed") == ["src/old.js: in the starter kit, but not in the project"]
    expect reasons(report, "left_out") == [
      "Desktop/photo.jpg: outside the project's root",
      "Desktop/quiz/node_modules/a/index.html: ignored by the pattern node_modules/",
    ]

    expect omar.get("{address}/report").body == report.body
    expect sign_up("huda").get("{address}/report").status() == 404

    untouched = teacher.get("{hand_in(omar, quiz, starter)}/report")
    expect untouched.json_at("missing_required") == `["test.log"]`
    undecided = teacher.get("{address_of(submit(omar, quiz, two_tries))}/report")
    expect undecided.text_at("error") == "no_root_yet"
  })
}

test "a mentor lists everyone's submissions, and a student their own" with scenarios {
  with_server(() => {
    (teacher, omar, huda) = (log_in("rania"), sign_up("omar"), sign_up("huda"))
    (quiz, other_quiz) = (set_quiz(teacher), set_quiz(teacher))
    _ = hand_in(omar, quiz, homework)
    _ = hand_in(omar, other_quiz, homework)
    _ = submit(huda, quiz, homework)

    everyones = appoint_mentor(teacher, "lina").get("{quiz}/submissions")
    expect column(everyones, "submissions", "student") == ["huda", "omar"]
    expect column(everyones, "submissions", "status") == ["uploading", "handed_in"]
    expect everyones.is_time_near("submissions.1.handed_in_at", 0s)
    expect column(omar.get("{quiz}/submissions"), "submissions", "student") == ["omar"]
    expect omar.get("/assignments/none/submissions").status() == 404
  })
}

test "the next page of submissions is found after the last one shown is withdrawn" with scenarios {
  with_server(() => {
    class = new_class()
    Class { app, teacher, omar, .. } = class
    (a, b, c) = (class.list(omar, "A"), class.list(omar, "B"), class.list(omar, "C"))
    first = teacher.get("{app}/submissions?limit=2")
    expect addresses_on(first) == [c, b]

    expect omar.delete(b).status() == 204
    second = teacher.get("{app}/submissions?limit=2&from={first.text_at("next")}")
    expect addresses_on(second) == [a] and not second.contains(`"next"`)
  })
}

test "each list takes a limit from 1 to 200" with scenarios {
  with_server(() => {
    teacher = log_in("rania")
    app = set_app(teacher)
    for list in ["/assignments", "{app}/submissions", "{app}/register"] {
      expect [0, 1, 200, 201].map(limit => teacher.get("{list}?limit={limit}").status())
        == [400, 200, 200, 400]
    }
  })
}

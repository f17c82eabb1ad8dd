// Setting an assignment, uploading its starter kit, and reading both back.
import json
import server/scenarios { anonymous, Reply, TestClient }
import ../client { assignment_body, column, listed, log_in, send_file, set_quiz, sign_up, unzip }
import ../listing { Content }
import ../main { with_server }
import ../samples { starter }

test "only a teacher sets an assignment" with scenarios {
  with_server(() => {
    body = assignment_body()
    expect log_in("rania").post("/assignments", body).text_at("title") == "Quiz"
    expect sign_up("omar").post("/assignments", body).status() == 403
    expect anonymous().post("/assignments", body).status() == 401
  })
}

test "an assignment opens once its starter kit has arrived" with scenarios {
  with_server(() => {
    teacher = log_in("rania")
    made =
      teacher.post("/assignments", assignment_body([("a", "A"), ("b", "B"), ("c", "B"), ("d", "")]))
    quiz = "/assignments/{made.text_at("id")}"
    expect made.status() == 201 and column(made, "needed", "path") == ["a", "b"]

    for _ in 0..2 {
      expect send_file(teacher, quiz, "A").body == `{"is_open":false,"remaining":1}`
    }

    expect column(teacher.get(quiz), "needed", "path") == ["b"]
    expect send_file(teacher, quiz, "B").body == `{"is_open":true,"remaining":0}`
    expect teacher.get(quiz).json_at("is_open") == "true"
  })
}

test "a starter kit takes only its own files, and only from a teacher" with scenarios {
  with_server(() => {
    teacher = log_in("rania")
    quiz = set_quiz(teacher)
    expect send_file(teacher, quiz, "other").text_at("error") == "not_needed"
    expect send_file(teacher, "/assignments/none", "// TODO").status() == 404
    expect send_file(sign_up("omar"), quiz, "// TODO").status() == 403

    forged =
      teacher.call_with_bytes("PUT", "{quiz}/files/{Content.of("// TODO").sha256}", "// DONE")
    expect forged.text_at("error") == "wrong_checksum"
  })
}

test "a bad starter kit is refused, with the place of its fault" with scenarios {
  with_server(() => {
    teacher = log_in("rania")
    bad_path = teacher.post("/assignments", assignment_body([("../a", "A")]))
    expect bad_path.status() == 400 and bad_path.text_at("field") == "../a"

    bad_pattern = teacher.post("/assignments", assignment_body().replace("*.log", "[log"))
    expect bad_pattern.status() == 400 and bad_pattern.text_at("field") == "ignore[1]"
  })
}

fn post_with_sizes(
  teacher: TestClient,
  title: Size = 1,
  required: Size = 0,
  ignore: Size = 0,
) -> Reply {
  body = json.object()
    .put("title", "ب".repeat(title))
    .put("starter", listed([]))
    .put("required", List.filled_by(required, at => "{at}.py"))
    .put("ignore", List.filled_by(ignore, at => "{at}.log"))
  teacher.post("/assignments", body.finish())
}

test "a title, the required paths and the patterns may each reach their limit, and not pass it"
    with scenarios {
  with_server(() => {
    teacher = log_in("rania")
    expect post_with_sizes(teacher, title: 200).status() == 201
    expect post_with_sizes(teacher, required: 1_000).status() == 201
    expect post_with_sizes(teacher, ignore: 500).status() == 201

    for (refusal, field) in [
      (post_with_sizes(teacher, title: 0), "title"),
      (post_with_sizes(teacher, title: 201), "title"),
      (post_with_sizes(teacher, required: 1_001), "required"),
      (post_with_sizes(teacher, ignore: 501), "ignore"),
    ] {
      expect refusal.status() == 400 and refusal.text_at("field") == field
    }
  })
}

test "a student downloads the starter kit" with scenarios {
  with_server(() => {
    expect unzip(sign_up("omar").get("{set_quiz(log_in("rania"))}/starter.zip")) == starter
  })
}

test "assignments are listed a page at a time, with the newest first" with scenarios {
  with_server(() => {
    (teacher, omar) = (log_in("rania"), sign_up("omar"))
    (older, newer) = (set_quiz(teacher), set_quiz(teacher))
    first = omar.get("/assignments?limit=1")
    second = omar.get("/assignments?limit=1&from={first.text_at("next")}")
    expect newer.ends_with(first.text_at("assignments.0.id"))
    expect older.ends_with(second.text_at("assignments.0.id")) and not second.contains("next")
  })
}

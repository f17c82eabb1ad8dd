// Requests that are sent again under their Idempotency-Key, as when a reply was lost.
import server/scenarios { Call, TestClient }
import ../client {
  address_of, assignment_body, choose, listed, listing_body, log_in, send_file, send_needed,
  set_quiz, sign_up, submit,
}
import ../listing { Content }
import ../main { with_server }
import ../samples { homework, messy, starter, two_tries, with_long_names }

test "whatever fails, a listing that's sent again with its idempotency key is saved once"
    with scenarios {
  set_time_limit(120s)
  with_server(() => {
    quiz = set_quiz(log_in("rania"))
    omar = sign_up("omar").with_header("idempotency-key", "first try")
    _ = simulate(() => submit(omar, quiz, messy))
    expect submit(omar, quiz, messy).int_at("needed.size") == 3
    expect omar.get("{quiz}/submissions").int_at("submissions.size") == 1
  })
}

test "a listing that's sent again with its key shows the submission as it is now" with scenarios {
  with_server(() => {
    (quiz, omar) = (set_quiz(log_in("rania")), sign_up("omar"))
    keyed = omar.with_header("idempotency-key", "first try")
    asking = submit(keyed, quiz, homework)
    send_needed(omar, asking, homework)
    expect submit(keyed, quiz, homework).int_at("needed.size") == 0

    expect omar.delete(address_of(asking)).status() == 204
    expect submit(keyed, quiz, homework).status() == 404
  })
}

test "a kit that's sent again with its key shows the assignment as it is now" with scenarios {
  with_server(() => {
    teacher = log_in("rania")
    (keyed, body) = (teacher.with_header("idempotency-key", "k"), assignment_body([("a", "A")]))
    quiz = "/assignments/{keyed.post("/assignments", body).text_at("id")}"
    expect send_file(teacher, quiz, "A").status() == 200
    expect keyed.post("/assignments", body).body == teacher.get(quiz).body
  })
}

test "a listing can be sent again with its key, however long the reply is" with scenarios {
  with_server(() => {
    quiz = set_quiz(log_in("rania"))
    (omar, folder) = (sign_up("omar").with_header("idempotency-key", "k"), with_long_names(1_000))
    (first, again) = (submit(omar, quiz, folder), submit(omar, quiz, folder))
    expect again.status() == 201
    expect again.body == first.body
  })
}

test "repeating a short request under new keys doesn't store its long reply" with scenarios {
  with_server(() => {
    omar = sign_up("omar")
    asking = submit(omar, set_quiz(log_in("rania")), with_long_names(20))
    (address, in_reply) = (address_of(asking), asking.text_at("needed.0.sha256"))
    before = scenarios.count_writes_containing(in_reply)
    for key in 0..10 {
      expect choose(omar.with_header("idempotency-key", "{key}"), address, "").status() == 200
    }

    expect scenarios.count_writes_containing(in_reply) == before
  })
}

// The writes made so far, each with the address of the assignment or submission that it's about.
data History { writes: List<(Call, Text)> = [] }

fn History.keyed(self, client: TestClient) -> TestClient {
  client.with_header("idempotency-key", "{@writes.size}")
}

// Returns the address of what it made, which is below `table_path`.
fn History.post(edit self, client: TestClient, path: Str, body: Str, table_path: Str) -> Text {
  call = @keyed(client).new_request("POST", path, body)
  address = "{table_path}/{call.send().text_at("id")}"
  @writes.push((call, address))
  address
}

fn History.put(edit self, client: TestClient, address: Str, part: Str, body: Str) {
  call = @keyed(client).new_request("PUT", "{address}/{part}", body)
  expect call.send().status() == 200
  @writes.push((call, address))
}

fn History.repeat_all(self, teacher: TestClient) {
  for (call, address) in @writes {
    (now, again) = (teacher.get(address), call.send())
    if now.status() == 404 {
      expect again.status() == 404
    } else if again.contains("remaining") {
      expect again.int_at("remaining") == now.int_at("needed.size")
    } else {
      expect again.body == now.body
    }
  }
}

test "any POST or PUT, repeated under its key after any later one, says what's true by then"
    with scenarios {
  with_server(() => {
    (teacher, omar) = (log_in("rania"), sign_up("omar"))
    var history = History {}
    quiz = history.post(teacher, "/assignments", assignment_body(), "/assignments")
    for (_, text) in starter {
      history.put(teacher, quiz, "files/{Content.of(text).sha256}", text)
      history.repeat_all(teacher)
    }

    body = listing_body(listed(two_tries))
    address = history.post(omar, "{quiz}/submissions", body, "/submissions")
    history.put(omar, address, "root", `{"root":"a"}`)
    history.repeat_all(teacher)
    for text in ["ask()", "3 passed", "<h1>اختبار</h1>"] {
      history.put(omar, address, "files/{Content.of(text).sha256}", text)
      history.repeat_all(teacher)
    }

    expect omar.delete(address).status() == 204
    history.repeat_all(teacher)
    expect teacher.get("/assignments").int_at("assignments.size") == 1
    expect teacher.get("{quiz}/submissions").int_at("submissions.size") == 0
  })
}

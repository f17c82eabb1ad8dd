// Sending a listing, and then the files that it's answered with.
import gzip
import tasks
import server/scenarios { power_loss, Reply, start, TestClient, wait }
import ../client {
  address_of, assignment_body, column, hand_in, listed, listing_body, log_in, send_file,
  send_needed, set_quiz, sign_up, submit, submit_files, unzip,
}
import ../listing { Content, File }
import ../main { with_server }
import ../samples { homework, messy, starter, with_long_names }

test "a listing is answered with the root, and the new and changed files" with scenarios {
  with_server(() => {
    omar = sign_up("omar")
    reply = submit(omar, set_quiz(log_in("rania")), messy)
    expect reply.status() == 201 and reply.text_at("status") == "uploading"
    expect reply.json_at("project")
      == `{"root":"Desktop/quiz/","added":2,"changed":1,"unchanged":2,"removed":1,"missing_required":[]}`
    expect column(reply, "needed", "path") == ["index.html", "src/أسئلة.js", "test.log"]

    expect omar.get(address_of(reply)).body == reply.body
    expect sign_up("huda").get(address_of(reply)).status() == 404
  })
}

test "a project that needs no upload is handed in at once" with scenarios {
  with_server(() => {
    reply = submit(sign_up("omar"), set_quiz(log_in("rania")), starter)
    expect reply.text_at("status") == "handed_in"
    expect reply.json_at("project.missing_required") == `["test.log"]`
  })
}

test "a listing is refused if it's bad, or the assignment isn't open" with scenarios {
  with_server(() => {
    (teacher, omar) = (log_in("rania"), sign_up("omar"))
    quiz = set_quiz(teacher)
    expect submit(omar, quiz, []).text_at("error") == "empty_listing"
    expect submit(omar, quiz, homework + [("../a", "a")]).text_at("error") == "bad_path"
    expect submit(omar, "/assignments/none", homework).status() == 404

    unfinished = teacher.post("/assignments", assignment_body()).text_at("id")
    expect submit(omar, "/assignments/{unfinished}", homework).text_at("error") == "not_open"
  })
}

test "a file that's too large is refused only if it would be included" with scenarios {
  with_server(() => {
    (quiz, omar) = (set_quiz(log_in("rania")), sign_up("omar"))
    path = each("film.mp4", "film.log")
    files = listed(homework) + [File { ..samples.file(path), size: 1 << 40 }]
    reply = submit_files(omar, quiz, files)
    if path == "film.log" {
      expect reply.status() == 201
    } else {
      expect reply.status() == 413 and reply.text_at("field") == path
    }
  })
}

test "a project is handed in when its last needed file arrives" with scenarios {
  with_server(() => {
    omar = sign_up("omar")
    address = address_of(submit(omar, set_quiz(log_in("rania")), messy))
    for _ in 0..2 {
      expect send_file(omar, address, "ask()").body == `{"status":"uploading","remaining":2}`
    }

    expect column(omar.get(address), "needed", "path") == ["index.html", "test.log"]
    expect send_file(omar, address, "3 passed").int_at("remaining") == 1
    expect send_file(omar, address, "<h1>اختبار</h1>").body
      == `{"status":"handed_in","late":false,"remaining":0}`
  })
}

test "only the bytes that were asked for are taken, and only from the student" with scenarios {
  with_server(() => {
    (teacher, omar) = (log_in("rania"), sign_up("omar"))
    address = address_of(submit(omar, set_quiz(teacher), messy))
    for text in ["// TODO", "a package", "a photo"] {
      expect send_file(omar, address, text).text_at("error") == "not_needed"
    }

    cut_short = omar.call_with_bytes("PUT", "{address}/files/{Content.of("ask()").sha256}", "ask")
    expect cut_short.text_at("error") == "wrong_checksum"
    for other in [teacher, sign_up("huda")] {
      expect send_file(other, address, "ask()").status() == 404
    }

    expect omar.get(address).int_at("needed.size") == 3
  })
}

test "a student sends each content once, and gets no help from a classmate's" with scenarios {
  with_server(() => {
    (quiz, omar) = (set_quiz(log_in("rania")), sign_up("omar"))
    abandoned = address_of(submit(omar, quiz, homework))
    _ = hand_in(omar, quiz, homework)
    expect omar.get(abandoned).text_at("status") == "handed_in"

    expect column(submit(omar, quiz, homework + [("more.js", "more")]), "needed", "path")
      == ["more.js"]
    expect submit(sign_up("huda"), quiz, homework).int_at("needed.size") == 3
  })
}

test "files that arrive at once, some of them twice, are each counted once" with scenarios {
  with_server(() => {
    omar = sign_up("omar")
    address = address_of(submit(omar, set_quiz(log_in("rania")), homework))
    texts = ["ask()", "ask()", "3 passed"]
    statuses = simulate(
      only: [],
      () => tasks.map_index(3, at => send_file(omar, address, texts[at]).status()),
    )
    expect statuses == [200, 200, 200]
    expect send_file(omar, address, "ask()").body == `{"status":"uploading","remaining":1}`
  })
}

// This runs many times, each with a different crash, power loss or disk fault inside `simulate`.
test "whatever fails, a file that was acknowledged is kept, and the project can be finished"
    with scenarios {
  set_time_limit(120s)
  with_server(() => {
    (teacher, omar) = (log_in("rania"), sign_up("omar"))
    quiz = set_quiz(teacher)
    address = address_of(submit(omar, quiz, messy))
    texts = ["ask()", "3 passed", "<h1>اختبار</h1>"]
    replies = simulate(() => tasks.map_index(3, at => send_file(omar, address, texts[at])))

    asking = omar.get(address)
    needed = column(asking, "needed", "sha256")
    expect (asking.text_at("status") == "handed_in") == needed.is_empty()
    for at, reply in replies {
      if reply.end is :status(200) { expect not needed.has(Content.of(texts[at]).sha256) }
    }

    send_needed(omar, asking, messy)
    power_loss()
    start([])
    expect unzip(teacher.get("{address}/project.zip")) == homework
  })
}

test "an upload may take many minutes on a slow phone" with scenarios {
  with_server(() => {
    omar = sign_up("omar")
    text = "a".repeat(100_000)
    address = address_of(submit(omar, set_quiz(log_in("rania")), starter + [("big", text)]))
    slow = omar.with_slow_body(5m).with_timeout(10m)
    expect send_file(slow, address, text).text_at("status") == "handed_in"
  })
}

test "a slow listing or upload doesn't hold up its student's other requests" with scenarios {
  with_server(() => {
    (quiz, omar) = (set_quiz(log_in("rania")), sign_up("omar"))
    text = "a".repeat(100_000)
    folder = with_long_names(100) + [("big", text)]
    address = address_of(submit(omar, quiz, folder))
    slow = omar.with_slow_body(5m).with_timeout(10m)
    statuses = tasks.map_index(3, at => match at {
      0 => submit(slow, quiz, folder).status()
      1 => send_file(slow, address, text).status()
      else => {
        wait(5s)
        send_file(omar.with_timeout(1s), address, "0").status()
      }
    })

    expect statuses == [201, 200, 200]
  })
}

fn send_gzipped(client: TestClient, method: Str, path: Str, body: Str) -> Reply {
  var packed = List<u8>()
  gzip.Compressor.new(:gzip).compress_to(chunk => packed.extend(chunk), pack => pack(body))
  client
    .with_header("content-encoding", "gzip")
    .with_header("content-type", "application/json")
    .call_with_bytes(method, path, packed)
}

test "listings, files and replies may all be gzipped" with scenarios {
  with_server(() => {
    (quiz, omar) = (set_quiz(log_in("rania")), sign_up("omar"))
    folder = starter + [("z.js", "zzz")]
    body = listing_body(listed(folder))
    address = address_of(send_gzipped(omar, "POST", "{quiz}/submissions", body))
    expect send_gzipped(omar, "PUT", "{address}/files/{Content.of("zzz").sha256}", "zzz").status()
      == 200
    expect unzip(omar.get("{address}/project.zip")) == folder

    many = starter + List.filled_by(20, at => ("{at}.js", "{at}"))
    asking = submit(omar.with_header("accept-encoding", "gzip"), quiz, many)
    expect asking.header("content-encoding") == "gzip"
  })
}

// Which paths a project or a kit may have.
import server/scenarios { Reply }
import ../client {
  address_of, assignment_body, bad_path_in, choose, column, hand_in, log_in, send_needed, set_app,
  set_assignment, sign_up, submit, unzip,
}
import ../main { with_server }
import ../samples { app_with, Folder, inside, written }

fn expect_clash(refusal: Reply, one: Str, other: Str) {
  (path, message) = (bad_path_in(refusal), refusal.text_at("message"))
  expect (path == one and message.ends_with(" {other}"))
    or (path == other and message.ends_with(" {one}"))
}

test "a project is refused if one of its paths would unpack wrongly" with scenarios {
  with_server(() => {
    (app, omar) = (set_app(log_in("rania")), sign_up("omar"))
    longest = "ب".repeat(510) + "."
    for path in ["C:/a.js", "c:x", ".. /a.js", ".git./config", "a\u{1}.js", longest] {
      expect bad_path_in(submit(omar, app, inside("hw/", written(["app.py", path])))) == path
    }

    expect omar.get("{app}/submissions").int_at("submissions.size") == 0
  })
}

test "a path that would unpack wrongly is no fault if it's left out" with scenarios {
  with_server(() => {
    folder = written(["hw/app.py", "hw/shot 10:30.png", "hw/venv/x.", "notes."])
    reply = submit(sign_up("omar"), set_app(log_in("rania")), inside("C:/Users/o/", folder))
    expect column(reply, "needed", "path") == ["app.py", "shot 10:30.png"]
  })
}

test "a project is refused if two of its paths clash" with scenarios {
  with_server(() => {
    (app, omar) = (set_app(log_in("rania")), sign_up("omar"))
    for (one, other) in [("README.md", "readme.md"), ("Lib", "lib/a.py"), ("lib", "lib/a.py")] {
      expect_clash(submit(omar, app, written(["app.py", one, other])), one, other)
    }

    kept = written(["Src/a.py", "Venv", "app.py", "src/b.py"])
    address = hand_in(omar, app, kept + written(["venv/a", "venv/A"]))
    expect unzip(omar.get("{address}/project.zip")) == kept
  })
}

test "a choice of root that's refused leaves the question open" with scenarios {
  with_server(() => {
    omar = sign_up("omar")
    asked = submit(omar, set_app(log_in("rania")), written(["a/app.py", "a/APP.py", "b/app.py"]))
    address = address_of(asked)
    since = scenarios.checkpoint()
    expect_clash(choose(omar, address, "a/"), "app.py", "APP.py")
    expect not since.was_logged("app.py") and not since.was_logged("APP.py")
    expect omar.get(address).text_at("status") == "choose_root"
    expect column(choose(omar, address, "b/"), "needed", "path") == ["app.py"]
  })
}

test "a kit's starter paths are checked as one set, and its required paths as another"
    with scenarios {
  with_server(() => {
    teacher = log_in("rania")
    for body in [
      assignment_body(written(["C:/a.js"]), [], ["*.js"]),
      assignment_body([], ["C:/a.js"]),
    ] {
      expect bad_path_in(teacher.post("/assignments", body)) == "C:/a.js"
    }

    for (one, other) in [("README.md", "readme.md"), ("a", "a/b")] {
      for body in [
        assignment_body(written([one, other])),
        assignment_body([], [one, other]),
        assignment_body(written([other]), [one, other]),
      ] {
        expect_clash(teacher.post("/assignments", body), one, other)
      }
    }

    to_rename = assignment_body(written(["readme.md"]), ["README.md"])
    expect teacher.post("/assignments", to_rename).status() == 201
    expect teacher.get("/assignments").int_at("assignments.size") == 1
  })
}

test "a Mac's spelling of an Arabic name matches the kit's, which the zip has" with scenarios {
  with_server(() => {
    (teacher, omar) = (log_in("rania"), sign_up("omar"))
    composed: Folder = [("\u{623}.txt", "given")]
    app = set_assignment(teacher, app_with("# TODO") + composed, ["app.py"], [])

    folder = app_with("A") + [("\u{627}\u{654}.txt", "given")]
    asking = submit(omar, app, folder)
    expect column(asking, "needed", "path") == ["app.py"]
    expect asking.json_at("project")
      == `{"root":"","added":0,"changed":1,"unchanged":1,"removed":0,"missing_required":[]}`

    send_needed(omar, asking, folder)
    expect unzip(omar.get("{address_of(asking)}/project.zip")) == app_with("A") + composed
  })
}

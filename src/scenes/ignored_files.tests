// Files that the patterns leave out, whether they are the student's or the kit's.
import server/scenarios { TestClient }
import ../client {
  address_of, assignment_body, bad_path_in, column, hand_in, log_in, reasons, send_needed, set_app,
  set_assignment, set_built_site, set_repository, sign_up, submit, unzip,
}
import ../main { with_server }
import ../samples { app_with, diary, Folder, quiz_work, without, written }

const with_history: Folder = written(["app.py", ".gitignore", ".git/config", "lib/.GIT/HEAD"])

test "what's in .git is neither sent nor handed in" with scenarios {
  with_server(() => {
    (teacher, omar) = (log_in("rania"), sign_up("omar"))
    app = set_app(teacher)
    expect teacher.get(app).json_at("ignore") == `["venv/","tmp/"]`

    asking = submit(omar, app, with_history)
    expect column(asking, "needed", "path") == [".gitignore", "app.py"]
    send_needed(omar, asking, with_history)
    expect unzip(teacher.get("{address_of(asking)}/project.zip"))
      == written([".gitignore", "app.py"])
    expect reasons(teacher.get("{address_of(asking)}/report"), "left_out")
      == [".git/config: ignored by the pattern .git", "lib/.GIT/HEAD: ignored by the pattern .git"]
  })
}

test "a teacher can take .git back, or require a file in it" with scenarios {
  with_server(() => {
    (teacher, omar) = (log_in("rania"), sign_up("omar"))
    for app in [set_app(teacher, ignore: ["!.git"]), set_app(teacher, ["app.py", ".git/config"])] {
      expect unzip(teacher.get("{hand_in(omar, app, with_history)}/project.zip"))
        == written([".git/config", ".gitignore", "app.py"])
    }
  })
}

test "requiring a folder keeps nothing in it" with scenarios {
  with_server(() => {
    (teacher, omar) = (log_in("rania"), sign_up("omar"))
    app = set_app(teacher, ["app.py", "dist"], ["dist/"])
    asking = submit(omar, app, written(["app.py", "dist/x.js"]))
    expect column(asking, "needed", "path") == ["app.py"]
    expect asking.json_at("project.missing_required") == `["dist"]`
    expect reasons(teacher.get("{address_of(asking)}/report"), "left_out")
      == ["dist/x.js: ignored by the pattern dist/"]
  })
}

test "a Mac's folder icon is left out, and doesn't get the project refused" with scenarios {
  with_server(() => {
    (teacher, omar) = (log_in("rania"), sign_up("omar"))
    app = set_app(teacher, ignore: [])
    asking = submit(omar, app, written(["app.py", "Icon\r"]))
    expect column(asking, "needed", "path") == ["app.py"]
    expect reasons(teacher.get("{address_of(asking)}/report"), "left_out")
      == ["Icon\r: ignored by the pattern Icon[[:cntrl:]]"]
    expect teacher.get(app).json_at("ignore") == "[]"

    expect column(submit(omar, app, written(["app.py", "Icon.png"])), "needed", "path")
      == ["Icon.png", "app.py"]

    // It would be in starter.zip, where no pattern applies.
    expect bad_path_in(teacher.post("/assignments", assignment_body(written(["Icon\r"]))))
      == "Icon\r"
  })
}

// Returns the paths that the report shows as removed, which the summary has to count.
fn removed_by(student: TestClient, assignment: Str, folder: Folder) -> List<Text> {
  taken = submit(student, assignment, folder)
  removed = column(student.get("{address_of(taken)}/report"), "removed", "path")
  expect taken.int_at("project.removed") == removed.size
  removed
}

test "the kit's .git isn't shown as removed" with scenarios {
  with_server(() => {
    (quiz, omar) = (set_repository(log_in("rania")), sign_up("omar"))
    folder = each(quiz_work, quiz_work + diary)
    expect removed_by(omar, quiz, folder).is_empty()
    expect removed_by(omar, quiz, without(folder, "quiz/test.py")) == ["test.py"]
  })
}

test "a kit's ignored files are in starter.zip, and are left out of a project" with scenarios {
  with_server(() => {
    (teacher, omar) = (log_in("rania"), sign_up("omar"))
    ignored = written([".git/HEAD", "debug.log"])
    given = app_with("# TODO") + ignored
    app = set_assignment(teacher, given, ["app.py"], ["*.log"])
    expect unzip(omar.get("{app}/starter.zip")) == given.sorted()

    address = hand_in(omar, app, app_with("A") + ignored)
    expect unzip(teacher.get("{address}/project.zip")) == app_with("A")
    expect column(teacher.get("{address}/report"), "left_out", "path") == [".git/HEAD", "debug.log"]
    expect omar.get(address).int_at("project.removed") == 0
  })
}

test "a starter file in an ignored folder is only removed if it's required or taken back"
    with scenarios {
  with_server(() => {
    (teacher, omar) = (log_in("rania"), sign_up("omar"))
    readme: Folder = [("README.md", "edited")]
    expect removed_by(omar, set_built_site(teacher, ["dist/"]), readme) == ["dist/app.js"]
    expect removed_by(omar, set_built_site(teacher, ["dist/*", "!dist/x.js"]), readme)
      == ["dist/app.js", "dist/x.js"]
  })
}

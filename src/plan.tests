import ./samples { Folder, files, homework, inside, quiz_kit, starter }

fn plan_of(folder: Folder, root: Str = "") -> Plan { make(quiz_kit(), files(folder), root) }

fn paths_to_send(folder: Folder) -> List<Text> {
  plan_of(folder).project.to_send(quiz_kit()).map(file => file.path)
}

test "each file is compared with the starter's at its path below the root" {
  project = plan_of(inside("Desktop/quiz/", homework), "Desktop/quiz/").project
  expect project.files.map(file => "{file.path} {file.change.name}") == [
    "README.md unchanged",
    "index.html changed",
    "src/app.js unchanged",
    "src/أسئلة.js added",
    "test.log added",
  ]

  expect project.removed.map(file => file.path) == ["src/old.js"]
  expect project.missing_required.is_empty()
}

test "a file that's left out has its reason" {
  folder: Folder = [("quiz/a.log", "a"), ("quiz/keep.log", "b"), ("quiz2/c.js", "c")]
  expect plan_of(folder, "quiz/").left_out == [
    LeftOut { path: "quiz/a.log", size: 1, reason: :ignored("*.log") },
    LeftOut { path: "quiz2/c.js", size: 1, reason: :outside_root },
  ]
}

test "patterns don't apply to the folders above the root" {
  expect plan_of(inside("node_modules/", homework), "node_modules/").left_out.is_empty()
}

test "a required file is kept, even inside an ignored folder" {
  strict = Kit { files: [], required: ["build/report.pdf", "absent"], ignore: ["build/"] }
  project = make(strict, files([("build/report.pdf", "a"), ("build/a.o", "b")]), "").project
  expect project.files.map(file => (file.path, file.despite))
    == [("build/report.pdf", some("build/"))]
  expect project.missing_required == ["absent"]
}

test "a deleted starter file stays deleted, even if it's required" {
  project = plan_of([("README.md", "Build a quiz.")]).project
  expect project.files.map(file => file.path) == ["README.md"]
  expect project.removed.map(file => file.path) == ["index.html", "src/app.js", "src/old.js"]
  expect project.missing_required == ["index.html", "test.log"]
}

test "an ignored starter file is left out, and doesn't count as removed" {
  made = make(Kit { ..quiz_kit(), ignore: ["*.md"] }, files(starter), "")
  expect made.left_out.map(file => file.path) == ["README.md"]
  expect made.project.removed.is_empty()
}

test "deleting the files that are left out makes no difference to the project" (
  is_there: [Bool; 4],
) {
  pattern: Pattern = each("*.md", "src/", "old.js", "*")
  strict = Kit { ..quiz_kit(), ignore: [pattern] }
  var listed = List<File>()
  for at, file in strict.files {
    if is_there[at] { listed.push(file) }
  }

  made = make(strict, listed, "")
  tidied = listed.filter(file => made.left_out.all(line => line.path != file.path))
  expect make(strict, tidied, "").project == made.project
}

test "only bytes that the starter kit lacks are asked for, and only once" {
  expect paths_to_send(starter).is_empty()
  expect paths_to_send(homework) == ["index.html", "src/أسئلة.js", "test.log"]
  expect paths_to_send([("moved.js", "// TODO"), ("empty", ""), ("a.log", "ignored")]).is_empty()
  expect paths_to_send([("a", "same"), ("b", "same")]) == ["a"]

  // The size alone doesn't show a change.
  expect paths_to_send([("src/app.js", "// DONE")]) == ["src/app.js"]
}

test "a file isn't required just because it has a required file's name" {
  made = plan_of([("test.log", "a"), ("old/test.log", "b")])
  expect made.project.files.map(file => file.path) == ["test.log"]
  expect made.left_out.map(file => file.path) == ["old/test.log"]
}

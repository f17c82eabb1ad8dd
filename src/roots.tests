import ./plan
import ./samples { Folder, files, homework, inside, quiz_kit, starter }

fn roots_in(folder: Folder, made: Kit = quiz_kit()) -> List<Text> {
  find(made, files(folder)).map(candidate => candidate.root)
}

const clutter: Folder = [("README.md", "my notes"), ("photos/a.jpg", "a"), ("old/index.html", "b")]

test "the project is found at any depth, among other things" {
  expect roots_in(homework) == [""]
  expect roots_in(clutter + inside("New folder/quiz/", homework)) == ["New folder/quiz/"]
}

test "two folders that fit equally well are both offered" {
  expect roots_in(clutter + inside("final/", homework) + inside("final2/", homework))
    == ["final/", "final2/"]
  expect roots_in(homework + inside("backup/", homework)) == ["", "backup/"]
}

test "nothing is offered if no folder has any of the kit's paths" {
  expect roots_in([("essay.txt", "a"), ("xREADME.md", "b")]).is_empty()
}

test "required files locate a project that has no starter files" {
  from_scratch = Kit { files: [], required: ["main.py"], ignore: [] }
  expect roots_in([("a/main.py", "a"), ("b/other.py", "b")], from_scratch) == ["a/"]
}

test "an untouched copy of the starter isn't taken in place of the student's work" {
  thinned: Folder = [("index.html", "done")]
  expect roots_in(inside("download/", starter) + inside("mine/", thinned)) == ["download/", "mine/"]
  expect roots_in(inside("download/", starter + [(".DS_Store", "a")]) + inside("mine/", thinned))
    == ["download/", "mine/"]

  // The work is in a folder that the untouched copy around it would ignore.
  expect roots_in(starter + inside("node_modules/", thinned)) == ["", "node_modules/"]
  expect roots_in(inside("download/", starter)) == ["download/"]
}

test "a package in node_modules doesn't compete with the project that it's in" {
  expect roots_in(homework + inside("node_modules/quiz/", homework)) == [""]
}

test "a better fit inside an ignored folder is neither taken nor passed over" {
  expect roots_in(clutter + inside("node_modules/quiz/", homework))
    == ["", "node_modules/quiz/", "old/"]
}

table Place | root: Str {
  top       | ""
  a         | "a/"
  a_src     | "a/src/"
  b         | "b/"
  package   | "node_modules/p/"
}

table Name | path: Str {
  readme   | "README.md"
  page     | "index.html"
  app      | "src/app.js"
  log      | "test.log"
  junk     | "junk.log"
  extra    | "extra.js"
}

fn folder_of(picks: [(Place, Name, Bool)]) -> Folder {
  originals = Map.of_pairs(starter)
  var texts = Map<Text, Text>()
  for (place, name, is_edited) in picks {
    texts["{place.root}{name.path}"] = if is_edited {
      "edited"
    } else {
      originals.get(name.path) else "new"
    }
  }

  texts.map((path, text) => (copy path, copy text))
}

// A slow version of the fit, which tries each of the kit's paths below the root.
fn plain_fit(folder: Folder, root: Str) -> Int {
  ["README.md", "index.html", "src/app.js", "src/old.js", "test.log"].count(
    wanted => folder.any(((path, _)) => path == "{root}{wanted}")
  )
}

fn hands_in_work(folder: Folder, root: Str) -> Bool {
  plan.make(quiz_kit(), files(folder), root).project.files.any(file => file.change != :unchanged)
}

test "a root that's taken without asking is the only best fit, and has work if any does" (
  picks: List<(Place, Name, Bool)>,
) {
  folder = folder_of(picks)
  others = Place.all.map(place => place.root).filter(root => plain_fit(folder, root) > 0)
  found = roots_in(folder)
  expect found.is_empty() == others.is_empty()

  [chosen] = found else return
  for other in others.filter(root => root != chosen) {
    is_its_package = chosen == "" and other == "node_modules/p/"
    expect plain_fit(folder, other) < plain_fit(folder, chosen)
      or (is_its_package and plain_fit(folder, other) == plain_fit(folder, chosen))
    if hands_in_work(folder, other) { expect hands_in_work(folder, chosen) }
  }
}

// For each place and name, whether the file is edited, or none if it isn't there. This fills
// several places at once, so folders that nearly tie are common.
type Copies = [[Bool?; 6]; 5]

fn picks_of(copies: Copies) -> List<(Place, Name, Bool)> {
  var picks = List<(Place, Name, Bool)>()
  for place in Place.all {
    for name in Name.all {
      if copies[Int(place)][Int(name)] is some(is_edited) { picks.push((place, name, is_edited)) }
    }
  }

  picks
}

test "wherever the student worked, it's offered if it has half of the best fit" (copies: Copies) {
  folder = folder_of(picks_of(copies))
  best = Place.all.map(place => plain_fit(folder, place.root)).max() else panic("there are places")
  offered = roots_in(folder)
  for place in Place.all {
    fit = plain_fit(folder, place.root)
    is_ignored = place == :package and plain_fit(folder, "") > 0
    if fit > 0 and 2 * fit >= best and hands_in_work(folder, place.root) and not is_ignored {
      expect offered.has(place.root)
    }
  }
}

import ./ignoring
import ./plan
import ./samples { Folder, files, homework, inside, quiz_kit, starter }

fn roots_in(folder: Folder, made: Kit = quiz_kit()) -> List<Text> {
  find(made, files(folder)).map(candidate => candidate.root)
}

const clutter: Folder = [("README.md", "my notes"), ("photos/a.jpg", "a"), ("old/index.html", "b")]

test "the project is found at any depth, among other things" {
  expect roots_in(homework) == [""]
  expect roots_in(clutter + inside("New folder/quiz/", homework)) == ["New folder/quiz/"]
}

test "two folders that fit equally well are both offered" {
  expect roots_in(clutter + inside("final/", homework) + inside("final2/", homework))
    == ["final/", "final2/"]
  expect roots_in(homework + inside("backup/", homework)) == ["", "backup/"]
}

test "nothing is offered if no folder has any of the kit's paths" {
  expect roots_in([("essay.txt", "a"), ("xREADME.md", "b")]).is_empty()
}

test "required files locate a project that has no starter files" {
  from_scratch = Kit { files: [], required: ["main.py"], ignore: [] }
  expect roots_in([("a/main.py", "a"), ("b/other.py", "b")], from_scratch) == ["a/"]
}

test "an untouched copy of the starter isn't taken in place of the student's work" {
  thinned: Folder = [("index.html", "done")]
  expect roots_in(inside("download/", starter) + inside("mine/", thinned)) == ["download/", "mine/"]
  expect roots_in(inside("download/", starter + [(".DS_Store", "a")]) + inside("mine/", thinned))
    == ["download/", "mine/"]

  // The work is in a folder that the untouched copy around it would ignore.
  expect roots_in(starter + inside("node_modules/", thinned)) == ["", "node_modules/"]
  expect roots_in(inside("download/", starter)) == ["download/"]
}

test "a package in node_modules doesn't compete with the project that it's in" {
  expect roots_in(homework + inside("node_modules/quiz/", homework)) == [""]
}

test "a better fit inside an ignored folder is neither taken nor passed over" {
  expect roots_in(clutter + inside("node_modules/quiz/", homework))
    == ["", "node_modules/quiz/", "old/"]
}

test "a folder is ignored if it would be from any folder above it, even by a pattern with a slash" {
  lookup = Kit { files: [], required: [], ignore: ["/vendor/", "lib/pkg", "dist/*"] }.lookup()
  for root in ["vendor/", "hw/vendor/a/", "lib/pkg/", "a/b/lib/pkg/c/", "dist/a/"] {
    expect is_ignored(lookup, root)
  }

  for root in ["", "hw/", "my-vendor/", "lib/", "lib/a/pkg/", "dist/"] {
    expect not is_ignored(lookup, root)
  }
}

table Place | root: Str {
  top       | ""
  a         | "a/"
  a_src     | "a/src/"
  b         | "b/"
  package   | "node_modules/p/"
}

table Name | path: Str {
  readme   | "README.md"
  page     | "index.html"
  app      | "src/app.js"
  log      | "test.log"
  junk     | "junk.log"
  extra    | "extra.js"
}

fn folder_of(picks: [(Place, Name, Bool)]) -> Folder {
  originals = Map.of_pairs(starter)
  var texts = Map<Text, Text>()
  for (place, name, is_edited) in picks {
    texts["{place.root}{name.path}"] = if is_edited {
      "edited"
    } else {
      originals.get(name.path) else "new"
    }
  }

  texts.map((path, text) => (copy path, copy text))
}

// A slow version of the fit, which tries each of the kit's paths below the root.
fn plain_fit(folder: Folder, root: Str) -> Int {
  ["README.md", "index.html", "src/app.js", "src/old.js", "test.log"].count(
    wanted => folder.any(((path, _)) => path == "{root}{wanted}")
  )
}

fn hands_in_work(folder: Folder, root: Str) -> Bool {
  plan.make(quiz_kit(), files(folder), root).project.files.any(file => file.change != :unchanged)
}

test "a root that's taken without asking is the only best fit, and has work if any does" (
  picks: List<(Place, Name, Bool)>,
) {
  folder = folder_of(picks)
  others = Place.all.map(place => place.root).filter(root => plain_fit(folder, root) > 0)
  found = roots_in(folder)
  expect found.is_empty() == others.is_empty()

  [chosen] = found else return
  for other in others.filter(root => root != chosen) {
    is_its_package = chosen == "" and other == "node_modules/p/"
    expect plain_fit(folder, other) < plain_fit(folder, chosen)
      or (is_its_package and plain_fit(folder, other) == plain_fit(folder, chosen))
    if hands_in_work(folder, other) { expect hands_in_work(folder, chosen) }
  }
}

// For each place and name, whether the file is edited, or none if it isn't there. This fills
// several places at once, so folders that nearly tie are common.
type Copies = [[Bool?; 6]; 5]

fn picks_of(copies: Copies) -> List<(Place, Name, Bool)> {
  var picks = List<(Place, Name, Bool)>()
  for place in Place.all {
    for name in Name.all {
      if copies[Int(place)][Int(name)] is some(is_edited) { picks.push((place, name, is_edited)) }
    }
  }

  picks
}

test "wherever the student worked, it's offered if it has half of the best fit" (copies: Copies) {
  folder = folder_of(picks_of(copies))
  best = Place.all.map(place => plain_fit(folder, place.root)).max() else panic("there are places")
  offered = roots_in(folder)
  for place in Place.all {
    fit = plain_fit(folder, place.root)
    is_buried = place == :package and plain_fit(folder, "") > 0
    if fit > 0 and 2 * fit >= best and hands_in_work(folder, place.root) and not is_buried {
      expect offered.has(place.root)
    }
  }
}

// Names that sort on both sides of the slash, and that the patterns below can match.
table Subfolder | text: Str {
  plain         | "a/"
  dashed        | "a-b/"
  arabic        | "aب/"
  source        | "src/"
  built         | "dist/"
}

table Leaf      | text: Str {
  page          | "index.html"
  app           | "app.js"
  app_in_source | "src/app.js"
  built_page    | "dist/index.html"
  log           | "test.log"
}

const kit_patterns: List<ignoring.Pattern> = [
  "dist/", "dist/*", "/a/", "a*/", "*.log", "!dist/", "*/", "src", "*", "!*.js",
]

type PatternIndex = Int where 0 <= it < kit_patterns.size
type PatternPicks = List<PatternIndex> where it.size <= 3
type Nesting = List<Subfolder> where it.size <= 3

// Each array has an item for each Leaf.
data DrawnKit { is_in_starter: [Bool; 5], is_required: [Bool; 5], patterns: PatternPicks }
data DrawnCopy { nesting: Nesting, is_edited: [Bool?; 5] }
type DrawnCopies = List<DrawnCopy> where it.size <= 6

fn DrawnKit.kit(self) -> Kit {
  in_starter = Leaf.all.filter(leaf => @is_in_starter[Int(leaf)])
  kit.checked(
    in_starter.map(leaf => samples.file(leaf.text, "TODO")),
    Leaf.all.filter(leaf => @is_required[Int(leaf)]).map(leaf => copy leaf.text),
    @patterns.map(at => kit_patterns[at]),
  )
}

fn listing_of(copies: [DrawnCopy]) -> List<File> {
  var texts = Map<Text, Text>()
  for drawn in copies {
    root = drawn.nesting.map(folder => folder.text).join("")
    for leaf in Leaf.all {
      is_edited = drawn.is_edited[Int(leaf)] else continue
      texts["{root}{leaf.text}"] = if is_edited { "DONE" } else { "TODO" }
    }
  }

  files(texts.map((path, text) => (copy path, copy text)))
}

fn is_ignored_part(made: Kit, inner: Str, outer: Str) -> Bool {
  inner.strip_prefix(outer) is some(part)
    and part != ""
    and ignoring.Rules(made.ignore).ignores(part)
}

// This and `plain_offer` follow README.md. They share only the patterns with the real search.
fn plain_candidates(made: Kit, listed: [File]) -> List<Candidate> {
  var folders = Set<Text>()
  for file in listed {
    var folder = ""
    for name in file.path.split('/') {
      folders.add(folder)
      folder.add("{name}/")
    }
  }

  rules = ignoring.Rules(made.ignore)
  not_ignored = made.files.map(file => file.path).filter(path => not rules.ignores(path))
  kit_paths = Set.of(not_ignored + made.required).keys()
  fitting = folders.keys()
    .sorted()
    .map(root => Candidate {
      root,
      fit: kit_paths.count(path => listed.any(file => file.path == "{root}{path}")),
      has_work: listed.any(file => {
        path = file.path.strip_prefix(root) else return false
        not made.files.has(File { ..file, path })
          and (made.required.has(path) or not rules.ignores(path))
      }),
      is_buried: false,
    })
    .filter(folder => folder.fit > 0)

  fitting.map(folder => Candidate {
    ..folder,
    is_buried: fitting.any(outer => is_ignored_part(made, folder.root, outer.root)),
  })
}

fn is_best_of(folder: Candidate, among: [Candidate]) -> Bool {
  among.has(folder) and among.all(other => other.fit <= folder.fit)
}

fn plain_offer(left: [Candidate]) -> List<Candidate> {
  with_work = left.filter(folder => folder.has_work)
  in_the_open = with_work.filter(folder => not folder.is_buried)
  left.filter(folder => {
    is_best_of(folder, left)
      or (in_the_open.has(folder) and left.all(other => other.fit <= 2 * folder.fit))
      or is_best_of(folder, with_work)
      or is_best_of(folder, in_the_open)
  })
}

test "for any kit and any nesting, the search agrees with a plain one" (
  drawn: DrawnKit,
  copies: DrawnCopies,
) {
  (made, listed) = (drawn.kit(), listing_of(copies))
  all = plain_candidates(made, listed)
  left = all.filter(folder => not all.any(outer => {
    outer.has_work and outer.fit >= folder.fit and is_ignored_part(made, folder.root, outer.root)
  }))

  expect candidates(made.lookup(), listed) == left
  expect find(made, listed) == plain_offer(left)
}

test "starter files that are never handed in make no difference to what's on offer" (
  drawn: DrawnKit,
  copies: DrawnCopies,
) {
  (whole, listed) = (drawn.kit(), listing_of(copies))
  handed_in = plan.make(whole, whole.files, "").project.files.map(file => file.path)
  bare = Kit { ..whole, files: whole.files.filter(file => handed_in.has(file.path)) }
  expect find(whole, listed) == find(bare, listed)
}

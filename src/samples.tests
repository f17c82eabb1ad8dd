// Small folders for the tests, written as (path, text) pairs.
import ./ignoring
import ./kit { Kit }
import ./listing { Content, File }

pub type Folder = List<(Text, Text)>

pub fn file(path: Str, text: Str = "text") -> File {
  Content { sha256, size } = Content.of(text)
  File { path, size, sha256 }
}

pub fn files(folder: Folder) -> List<File> {
  listing.checked(folder.map(((path, text)) => file(path, text))) catch e { panic("{e}") }
}

pub fn inside(prefix: Str, folder: Folder) -> Folder {
  folder.map(((path, text)) => ("{prefix}{path}", text))
}

pub fn without(folder: Folder, path: Str) -> Folder { folder.filter(file => file.0 != path) }

// Each file has new contents of its own.
pub fn written(paths: [Str]) -> Folder { paths.map(path => (copy path, "in {path}")) }

pub fn app_with(text: Str) -> Folder { [("app.py", text)] }

pub const starter: Folder = [
  ("README.md", "Build a quiz."),
  ("index.html", "<h1>TODO</h1>"),
  ("src/app.js", "// TODO"),
  ("src/old.js", "// Delete me."),
]

pub const required: List<Text> = ["index.html", "test.log"]
pub const ignore: List<ignoring.Pattern> = ["node_modules/", "*.log", "!keep.log", ".DS_Store"]

pub fn quiz_kit() -> Kit { Kit { files: files(starter), required, ignore } }

// The starter, with index.html changed, src/old.js deleted, and two files added.
pub const homework: Folder = [
  ("README.md", "Build a quiz."),
  ("index.html", "<h1>اختبار</h1>"),
  ("src/app.js", "// TODO"),
  ("src/أسئلة.js", "ask()"),
  ("test.log", "3 passed"),
]

// The homework on a desktop, with a package inside it and a photo beside it.
pub const messy: Folder = inside(
  "Desktop/quiz/",
  homework + [("node_modules/a/index.html", "a package")],
) + [("Desktop/photo.jpg", "a photo")]

// Two copies of the homework that fit equally well.
pub const two_tries: Folder =
  inside("a/", homework) + inside("b/", homework + [("extra.js", "extra")])

// Each new file adds about 1 KB to the reply that asks for it.
pub fn with_long_names(count: Size) -> Folder {
  starter + List.filled_by(count, at => ("{"a".repeat(1_000)}{at}", "{at}"))
}

// Twenty files in this folder, which are the same wherever they're listed.
pub fn filler(folder: Str) -> Folder { List.filled_by(20, at => ("{folder}{at}", "filler {at}")) }

// These go with `client.set_repository`. The diary shares only its .git with that kit.
pub const given_files: Folder = [("README.md", "Build a quiz."), ("test.py", "assert quiz()")]
pub const quiz_work: Folder = inside("quiz/", given_files + written(["app.py"]))
pub const diary: Folder = inside("diary/", written(["diary.txt"]) + filler(".git/"))

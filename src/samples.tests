// Small folders for the tests, written as (path, text) pairs.
import ./ignoring
import ./kit { Kit }
import ./listing { Content, File }

pub type Folder = List<(Text, Text)>

pub fn file(path: Str, text: Str = "text") -> File {
  Content { sha256, size } = Content.of(text)
  File { path, size, sha256 }
}

pub fn files(folder: Folder) -> List<File> {
  listing.checked(folder.map(((path, text)) => file(path, text))) catch e { panic("{e}") }
}

pub fn inside(prefix: Str, folder: Folder) -> Folder {
  folder.map(((path, text)) => ("{prefix}{path}", text))
}

pub const starter: Folder = [
  ("README.md", "Build a quiz."),
  ("index.html", "<h1>TODO</h1>"),
  ("src/app.js", "// TODO"),
  ("src/old.js", "// Delete me."),
]

pub const required: List<Text> = ["index.html", "test.log"]
pub const ignore: List<ignoring.Pattern> = ["node_modules/", "*.log", "!keep.log", ".DS_Store"]

pub fn quiz_kit() -> Kit { Kit { files: files(starter), required, ignore } }

// The starter, with index.html changed, src/old.js deleted, and two files added.
pub const homework: Folder = [
  ("README.md", "Build a quiz."),
  ("index.html", "<h1>اختبار</h1>"),
  ("src/app.js", "// TODO"),
  ("src/أسئلة.js", "ask()"),
  ("test.log", "3 passed"),
]

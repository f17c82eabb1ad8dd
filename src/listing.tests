import ./samples { file }

fn checked_paths(paths: [Str]) -> List<Text> {
  checked(paths.map(path => file(path))).map(each_file => each_file.path)
}

test "a path that could lead out of its folder is refused" {
  path =
    each("", "/etc/passwd", "../a", "a/../../b", "a/..", "./a", "a//b", "a/", `..\a`, "a\u{0}b")
  expect clean_path(path) fails BadPath { fault: :unsafe_path, .. }
}

test "the odd names of a messy folder are kept" {
  path = each("New folder (2)/a.txt", "...", "..a/b..", "Icon\r", "واجب/حل.py", " ", "a:b")
  expect clean_path(path) == path
}

test "a path has at most 1,024 bytes and 64 names" {
  expect clean_path("a".repeat(1_024)).size == 1_024
  expect clean_path("a".repeat(1_025)) fails BadPath { fault: :long_path, .. }
  expect clean_path("a/".repeat(63) + "a").size == 127
  expect clean_path("a/".repeat(64) + "a") fails BadPath { fault: :long_path, .. }
}

test "both spellings of a letter are one path" {
  expect clean_path("\u{627}\u{654}.txt") == "\u{623}.txt"
  expect checked_paths(["\u{627}\u{654}", "\u{623}"]) fails BadPath { fault: :listed_twice, .. }
}

test "a listing that no folder could hold is refused" {
  expect checked_paths(["b", "a.txt", "a/b"]) == ["a.txt", "a/b", "b"]
  expect checked_paths(["a", "b", "a"]) fails BadPath {
    path: "a",
    fault: :listed_twice,
    other: none,
  }

  expect checked_paths(["a/b/c", "a.txt", "a"]) fails BadPath {
    path: "a",
    fault: :file_as_folder,
    other: "a/b/c",
  }

  expect checked([file("a", "")]).size == 1
  expect checked([File { ..file("a"), size: 0 }]) fails BadPath { fault: :bad_empty_file, .. }
}

test "a folder's files don't include those of a folder with a longer name" {
  files = checked(["app/a", "app/b/c", "app-old/a", "app2/a", "app.txt"].map(path => file(path)))
  expect below(files, "app/").map(found => found.path) == ["app/a", "app/b/c"]
  expect below(files, "").size == 5
  expect below(files, "ap/").is_empty()
}

expect folders_above("a/b/c.txt") == ["", "a/", "a/b/"]

// The dash and the dot sort before the slash, and the digit after it.
table Piece | text: Str {
  letter    | "a"
  slash     | "/"
  dot       | "."
  dash      | "-"
  digit     | "0"
  folder    | "a/"
}

type Pieces = List<Piece> where it.size <= 3
type FewPaths = List<Pieces> where it.size <= 5

test "a listing is refused only if it has a bad name, or two paths clash" (drawn: FewPaths) {
  paths = drawn.map(pieces => "a" + pieces.map(piece => piece.text).join(""))
  has_bad_name = paths.any(path => ["//", "/./", "/../"].any(bad => "/{path}/".contains(bad)))
  has_clash = paths.any(path => paths.count(other => "{other}/".starts_with("{path}/")) > 1)

  given = paths.map(path => path[..])
  if has_bad_name or has_clash {
    expect checked_paths(given) fails BadPath { .. }
  } else {
    expect checked_paths(given) == paths.sorted()
  }
}

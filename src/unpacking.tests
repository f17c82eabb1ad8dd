test "each kind of bad name is refused for its own reason" {
  expect check_paths([each("A:", "z:x", "Z:/a")]) fails BadPath { fault: :drive_letter, .. }
  expect check_paths([each("...", " ", "a./b", "a/b ")]) fails BadPath { fault: :bad_ending, .. }
  expect check_paths([each("Icon\r", "a\u{1f}/b", "\u{7f}")]) fails BadPath {
    fault: :unprintable,
    ..,
  }
}

test "names that only come close are accepted" {
  check_paths(["1:a", "[:a", "ab:c", "src/C:/a", "ب:a", ".a", " a", "a. b", "~", "\u{80}"])
  check_paths(["É", "é", "[", "\{", "Lib", "lib2/a", "lib.py", "Src/a", "src/b"])
}

// The dash sorts before the slash, and the underscore between the two cases.
table Name | text: Str {
  small    | "a"
  capital  | "A"
  dashed   | "a-"
  other    | "_"
}

type Names = List<Name> where 1 <= it.size <= 3
type FewPaths = List<Names> where it.size <= 5

// Writes the files one by one to a disk that ignores case, and says whether each found room.
fn unpacks_on_a_mac(paths: [Names]) -> Bool {
  var files = Set<List<Name>>(), folders = Set<List<Name>>()
  for names in paths {
    place = names.map(name => if name == :capital { Name.small } else { name })
    for depth in 1..place.size { folders.add(copy place[..depth]) }
    if not files.add(place) or files.has_any(folders) { return false }
  }

  true
}

test "paths are refused just when one would land on another, and those two are named" (
  drawn: FewPaths,
) {
  paths = drawn.map(names => names.map(name => name.text).join("/"))
  check_paths(paths) catch bad {
    at = paths.find(bad.path) else panic("it names a given path")
    other_at = paths.find_last_where(path => bad.other == path) else panic("it names a second")
    expect at != other_at and not unpacks_on_a_mac([drawn[at], drawn[other_at]])
    return
  }

  expect unpacks_on_a_mac(drawn)
}

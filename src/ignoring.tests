test "the last pattern that matches decides" {
  rules = Rules(["*.log", "!keep*.log", "keep-not.log"])
  expect rules.pattern_ignoring("a/debug.log") == "*.log"
  expect rules.pattern_ignoring("keep.log") is none
  expect rules.pattern_ignoring("keep-not.log") == "keep-not.log"
  expect rules.pattern_ignoring("main.py") is none

  expect Rules(["!keep.log", "*.log"]).pattern_ignoring("keep.log") == "*.log"
}

test "an ignored folder takes all that's in it, and is the reason" {
  rules = Rules(["build/", "*.o", "!build/keep.txt"])
  expect rules.pattern_ignoring("a/build/b/c.o") == "build/"
  expect rules.pattern_ignoring("build/keep.txt") == "build/"
  expect rules.pattern_ignoring("build") is none

  expect Rules(["build/*", "!build/keep.txt"]).pattern_ignoring("build/keep.txt") is none
}

test "a leading slash ties a pattern to the root" {
  rules = Rules(["# secrets", "", "/.env"])
  expect rules.pattern_ignoring(".env") == "/.env"
  expect rules.pattern_ignoring("a/.env") is none
  expect rules.pattern_ignoring("# secrets") is none
}

test "a pattern that git would skip, or that has two lines, is refused" {
  expect Pattern.of(each("[abc", "!", "a\nb", "a\r", `a\`, "a".repeat(257))) is none
}

const sample_patterns: List<Pattern> = [
  "a", "!a", "a/", "!a/", "/b", "*", "!*/", "a/*", "!a/b", "**/b", "b/**", "a ", "#a", "",
]

type SampleIndex = Int where 0 <= it < sample_patterns.size
type Name = a | b

test "the reason is a pattern that would ignore the file by itself" (
  picks: List<SampleIndex>,
  folders: List<Name>,
  name: Name,
) {
  rules = Rules(picks.map(at => sample_patterns[at]))
  path = (folders + [name]).map(part => part.name).join("/")
  reason = rules.pattern_ignoring(path)
  expect (reason is not none) == rules.ignores(path)
  if reason is some(pattern) { expect Rules([pattern]).ignores(path) }
}

test "a pattern can't begin with a byte order mark" { expect Pattern.of("\u{feff}a") is none }

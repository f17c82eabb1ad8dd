test "the last pattern that matches decides" {
  rules = Rules(["*.log", "!keep*.log", "keep-not.log"])
  expect rules.pattern_ignoring("a/debug.log") == "*.log"
  expect rules.pattern_ignoring("keep.log") is none
  expect rules.pattern_ignoring("keep-not.log") == "keep-not.log"
  expect rules.pattern_ignoring("main.py") is none

  expect Rules(["!keep.log", "*.log"]).pattern_ignoring("keep.log") == "*.log"
}

test "an ignored folder takes all that's in it, and is the reason" {
  rules = Rules(["build/", "*.o", "!build/keep.txt"])
  expect rules.pattern_ignoring("a/build/b/c.o") == "build/"
  expect rules.pattern_ignoring("build/keep.txt") == "build/"
  expect rules.pattern_ignoring("build") is none

  expect Rules(["build/*", "!build/keep.txt"]).pattern_ignoring("build/keep.txt") is none
}

test "a leading slash ties a pattern to the root" {
  rules = Rules(["# secrets", "", "/.env"])
  expect rules.pattern_ignoring(".env") == "/.env"
  expect rules.pattern_ignoring("a/.env") is none
  expect rules.pattern_ignoring("# secrets") is none
}

test "a pattern that git would skip, or that has two lines, is refused" {
  expect Pattern.of(each("[abc", "!", "a\nb", "a\r", `a\`, "a".repeat(257))) is none
}

test "a file whose name begins with ! can be taken back" {
  rules = Rules(["*.txt", "!!read me.txt"])
  expect not rules.ignores("!read me.txt") and rules.ignores("read me.txt")
  expect Pattern.of("!![abc") is none
}

const sample_patterns: List<Pattern> = [
  "a", "!a", "a/", "!a/", "/b", "*", "!*/", "a/*", "!a/b", "**/b", "b/**", "a ", "#a", "",
]

type SampleIndex = Int where 0 <= it < sample_patterns.size
type Name = a | b

test "the reason is a pattern that would ignore the file by itself" (
  picks: List<SampleIndex>,
  folders: List<Name>,
  name: Name,
) {
  rules = Rules(picks.map(at => sample_patterns[at]))
  path = (folders + [name]).map(part => part.name).join("/")
  reason = rules.pattern_ignoring(path)
  expect (reason is not none) == rules.ignores(path)
  if reason is some(pattern) { expect Rules([pattern]).ignores(path) }
}

test "a pattern can't begin with a byte order mark" { expect Pattern.of("\u{feff}a") is none }

// A model of git's manual. It works on a line's parts, where the real code parses the line's text.
table Letter | text: Str {
  a          | "a"
  b          | "b"
  capital_a  | "A"
  dot        | "."
  star       | "*"
}

table Token    | text: Str {
  a            | "a"
  any_run      | "*"
  b            | "b"
  any_one      | "?"
  a_to_b       | "[a-b]"
  not_a        | "[!a]"
  escaped_star | `\*`
}

table fits_letter(token: Token, letter: Letter) -> Bool {
  :any_run or :any_one | _     => true
  :not_a               | :a    => false
  :not_a               | _     => true
  :a or :a_to_b        | :a    => true
  :b or :a_to_b        | :b    => true
  :escaped_star        | :star => true
  _                    | _     => false
}

type Word = List<Letter> where 1 <= it.size <= 2 and it.any(letter => letter != :dot)
type Words = List<Word> where 1 <= it.size <= 4

// Two stars by themselves are the other case of Segment.
type Tokens = List<Token> where 1 <= it.size <= 2 and it.count(token => token == :any_run) <= 1
type Segment = name(Tokens) | any_folders
type Segments = List<Segment> where 1 <= it.size <= 3

data Line { takes_back: Bool, has_leading_slash: Bool, segments: Segments, is_for_folders: Bool }
type Lines = List<Line> where it.size <= 6

fn Line.pattern(self) -> Pattern {
  var text = if @takes_back { "!" } else { "" }
  if @has_leading_slash { text.add("/") }
  text.add(
    @segments
      .map(segment => match segment {
        :name(tokens) => tokens.map(token => token.text).join("")
        :any_folders => "**"
      })
      .join("/")
  )

  if @is_for_folders { text.add("/") }
  Pattern.of(text) else panic("git accepts {text}")
}

fn fits_word(tokens: [Token], word: [Letter]) -> Bool {
  token = tokens.first() else return word.is_empty()
  if token == :any_run {
    return fits_word(tokens[1..], word) or (not word.is_empty() and fits_word(tokens, word[1..]))
  }

  word.first() is some(letter) and fits_letter(token, letter) and fits_word(tokens[1..], word[1..])
}

fn fits_path(segments: [Segment], path: [Word]) -> Bool {
  segment = segments.first() else return path.is_empty()
  word = path.first() else return false
  rest = segments[1..]
  match segment {
    :name(tokens) => fits_word(tokens, word) and fits_path(rest, path[1..])
    :any_folders => rest.is_empty() or fits_path(rest, path) or fits_path(segments, path[1..])
  }
}

fn Line.matches(self, path: [Word], is_folder: Bool) -> Bool {
  is_tied_to_root = @has_leading_slash or @segments.size > 1
  (is_folder or not @is_for_folders)
    and fits_path(@segments, if is_tied_to_root { path } else { path.last_items(1) })
}

// Walks down from the root, and doesn't enter a folder that's ignored.
fn plain_reason(lines: [Line], path: [Word], is_folder: Bool) -> Pattern? {
  for depth in 1..=path.size {
    line = lines.last_where(line => line.matches(path[..depth], is_folder or depth < path.size))
      else continue
    if not line.takes_back { return line.pattern() }
  }

  none
}

test "files and folders are ignored as git's manual says, and for the same reason" (
  lines: Lines,
  paths: [Words; 8],
) {
  rules = Rules(lines.map(line => line.pattern()))
  for path in paths {
    text = path.map(word => word.map(letter => letter.text).join("")).join("/")
    expect rules.pattern_ignoring(text) == plain_reason(lines, path, false)
    expect rules.ignores("{text}/") == (plain_reason(lines, path, true) is not none)
  }
}

const git_spellings: List<Text> = [".git", ".giT", ".gIt", ".gIT", ".Git", ".GiT", ".GIt", ".GIT"]
const names_near_git: List<Text> = ["a", "git", ".github", "a.git", ".gi", ".git."] + git_spellings

const patterns_near_git: List<Pattern> = [
  "!.git", "!/.git", "!.git/", "!.GIT", "!.git/a", ".git/", ".Git", ".*", "!*", "a/",
]

type NameNearGit = Int where 0 <= it < names_near_git.size
type PatternNearGit = Int where 0 <= it < patterns_near_git.size
type PathNearGit = List<NameNearGit> where 1 <= it.size <= 3
type PatternsNearGit = List<PatternNearGit> where it.size <= 3

test "any patterns act as though they began with each spelling of .git" (
  picks: PatternsNearGit,
  paths: [PathNearGit; 8],
) {
  patterns = picks.map(at => patterns_near_git[at])

  // The stars change no match, but tell these from the teacher's own.
  first = git_spellings.map(name => Pattern.of("**/{name}") else panic("git accepts it"))
  (rules, spelled_out) = (Rules(patterns), Rules(first + patterns))
  for names in paths {
    path = names.map(at => names_near_git[at]).join("/")
    reason = spelled_out.pattern_ignoring(path)
    if reason is some(pattern) and first.has(pattern) {
      expect rules.pattern_ignoring(path) == ".git"
    } else {
      expect rules.pattern_ignoring(path) == reason
    }

    expect rules.ignores("{path}/") == spelled_out.ignores("{path}/")
  }
}

test "a Mac's folder icon is ignored, before any of the teacher's patterns" {
  for path in ["Icon\r", "a/Icon\r", "Icon\u{1}", "Icon\u{7f}"] {
    expect Rules([]).pattern_ignoring(path) == "Icon[[:cntrl:]]"
  }

  for path in ["Icon", "Icons", "Icon.png", "icon\r", "MyIcon\r", "Icon\r\r"] {
    expect not Rules([]).ignores(path)
  }

  expect Rules([]).pattern_ignoring(".git/Icon\r") == ".git"
  expect Rules(["Icon?"]).pattern_ignoring("Icon\r") == "Icon?"
  expect not Rules(["!Icon?"]).ignores("Icon\r")
}

// Ordered ignore patterns. They mean what the lines of a .gitignore at the project's root would.
import glob { Gitignore }
import ./listing

pub type Pattern = Text
  where it.size <= 256 and is_one_line(it) and is_well_formed(it),
    "must be one valid line of a .gitignore, of at most 256 bytes"

// A byte order mark is skipped only on a file's first line, so it would make a pattern mean one
// thing alone and another among the rest.
fn is_one_line(text: Str) -> Bool {
  not text.has('\n') and not text.has('\r') and not text.starts_with("\u{feff}")
}

// Git would skip a line such as "[abc" in silence, and the teacher wouldn't find out.
fn is_well_formed(line: Str) -> Bool {
  if line.is_blank() or line.starts_with("#") { return true }

  // Only the first ! takes a file back. A second is part of its name, which GitPattern needs
  // escaped.
  rest = line.trim_prefix("!")
  escape = if rest.starts_with("!") { `\` } else { "" }
  glob.GitPattern.parse("{escape}{rest}") is not none
}

data Rule { pattern: Pattern, parsed: Gitignore }

// `together` decides what's ignored. `each_alone` is only for saying which pattern did it.
pub type Rules { together: Gitignore, each_alone: List<Rule> }

const git_in_any_case = ".[gG][iI][tT]"
const folder_icon = "Icon[[:cntrl:]]"

// A .git folder's config can run commands on a mentor's machine. A Mac's folder icon has a carriage
// return in its name, which would get the project refused. Their rules go before the teacher's, who
// can take them back.
pub fn Rules.new(patterns: [Pattern]) -> Rules {
  Rules {
    together: glob.parse_gitignore("{git_in_any_case}\n{folder_icon}\n" + patterns.join("\n")),
    each_alone: [
      Rule { pattern: ".git", parsed: glob.parse_gitignore(git_in_any_case) },
      Rule { pattern: folder_icon, parsed: glob.parse_gitignore(folder_icon) },
    ] + patterns.map(pattern => Rule { pattern, parsed: glob.parse_gitignore(pattern) }),
  }
}

// A path that ends in a slash is a folder's.
pub fn Rules.ignores(self, path: Str) -> Bool { @together.ignores(path, false) }

// Returns the pattern that ignores this file, or none if it's kept. That's the last one to match
// the topmost ignored folder above it, or else the file itself.
pub fn Rules.pattern_ignoring(self, path: Str) -> Pattern? {
  claim (result is not none) == @ignores(path)

  if not @ignores(path) { return none }

  folder = listing.folders_above(path)[1..]
    .first_where(above => @together.last_match(above, true) is :ignored)
  matched: Str = folder else path
  rule = @each_alone.last_where(rule => rule.parsed.last_match(matched, false) is :ignored)
    else panic("an ignored path matches a pattern")
  rule.pattern
}

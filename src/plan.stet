// Decides what becomes of each listed file, once the project's root is known.
import ./ignoring { Pattern }
import ./kit { Change, Kit }
import ./listing { Content, File }

// `path` is below the root. `despite` is the pattern that would ignore it if it weren't required.
pub data Included { path: Text, content: Content, change: Change, despite: Pattern? }

pub type Reason = outside_root | ignored(Pattern)

// `path` is as it was listed.
pub data LeftOut { path: Text, size: Size, reason: Reason }

// `files` is the whole of the project. Nothing is ever filled in from the starter kit, which only
// supplies the bytes of files that the student listed.
pub data Project {
  root: Text,
  files: List<Included>,
  removed: List<File>,
  missing_required: List<Text>,
}

pub data Plan { project: Project, left_out: List<LeftOut> }

pub fn make(starter: Kit, listed: [File], root: Str) -> Plan {
  lookup = starter.lookup()
  var files = List<Included>(), left_out = List<LeftOut>()
  for file in listed {
    path = file.path.strip_prefix(root) else {
      left_out.push(LeftOut { path: file.path, size: file.size, reason: :outside_root })
      continue
    }

    pattern = lookup.rules.pattern_ignoring(path)
    if pattern is some(ignoring) and not lookup.required.has(path) {
      left_out.push(LeftOut { path: file.path, size: file.size, reason: :ignored(ignoring) })
    } else {
      content = file.content()
      files.push(Included {
        path,
        content,
        change: lookup.compare(path, content),
        despite: pattern,
      })
    }
  }

  present = Set.of(listed.filter_map(file => file.path.strip_prefix(root)))
  removed = starter.files.filter(file => not present.has(file.path))
  missing_required = starter.required.filter(path => not present.has(path))
  Plan { project: Project { root, files, removed, missing_required }, left_out }
}

// Returns the files whose bytes have to come from the student, with one for each content. So a
// starter file that was only moved isn't here, and nor is a second copy of a file, or an empty one.
pub fn Project.to_send(self, starter: Kit) -> List<Included> {
  var known = Set.of(starter.files.map(file => file.content())), wanted = List<Included>()
  for file in @files {
    if file.content.size > 0 and known.add(file.content) { wanted.push(file) }
  }

  wanted
}

// Decides what becomes of each listed file, once the project's root is known.
import ./ignoring { Pattern, Rules }
import ./kit { Change, Kit }
import ./listing { Content, File }
import ./unpacking

// `path` is below the root. `despite` is the pattern that would ignore it if it weren't required.
pub data Included { path: Text, content: Content, change: Change, despite: Pattern? }

pub type Reason = outside_root | ignored(Pattern)

// `path` is as it was listed.
pub data LeftOut { path: Text, size: Size, reason: Reason }

// `files` is the whole of the project. Nothing is ever filled in from the starter kit, which only
// supplies the bytes of files that the student listed.
pub data Project {
  root: Text,
  files: List<Included>,
  removed: List<File>,
  missing_required: List<Text>,
}

pub spec fn Project.unpacks_safely(self) -> Bool {
  unpacking.all_unpack_safely(@files.map(file => file.path))
}

pub data Plan { project: Project, left_out: List<LeftOut> }

spec fn is_copy_of(kept: Included, file: File, root: Str) -> Bool {
  file.path.strip_prefix(root) == some(kept.path[..])
    and kept.content.sha256 == file.sha256
    and kept.content.size == file.size
}

spec fn must_keep(starter: Kit, file: File, root: Str) -> Bool {
  file.path.strip_prefix(root) is some(path) and starter.required.has(path)
}

pub spec fn is_listed(listed: [File], root: Str, path: Str) -> Bool {
  listed.any(file => file.path.strip_prefix(root) == some(path))
}

pub fn make(starter: Kit, listed: [File], root: Str) -> Plan {
  claim result.project.root == root

  // The project has only what the student listed, at its path below the root. So a starter file
  // that they deleted can't come back.
  claim every kept in result.project.files {
    any file in listed { is_copy_of(kept, file, root) }
  }

  // A file below the root is in the project if it's required, whatever the patterns say.
  claim every file in listed {
    if must_keep(starter, file, root) {
      any kept in result.project.files { is_copy_of(kept, file, root) }
    }
  }

  // Any other file below the root is in it too, unless the patterns ignore it.
  claim every file in listed {
    if file.path.strip_prefix(root) is some(path) and not Rules(starter.ignore).ignores(path) {
      any kept in result.project.files { is_copy_of(kept, file, root) }
    }
  }

  // A file that the patterns ignore stays out, unless it's required.
  claim every kept in result.project.files {
    starter.required.has(kept.path) or not Rules(starter.ignore).ignores(kept.path)
  }

  // No file goes unreported.
  claim result.project.files.size + result.left_out.size == listed.size
  claim every file in listed {
    result.project.files.any(kept => is_copy_of(kept, file, root))
      or result.left_out.any(line => line.path == file.path)
  }

  // A file is unchanged if the kit has the same one at its path, changed if the kit has another
  // there, and otherwise added.
  claim if listing.has_no_path_twice(starter.files) {
    every kept in result.project.files { kept.change == starter.change_of(kept.path, kept.content) }
  }

  // A starter file is removed just when it isn't below the root, and would be handed in if it were.
  claim every file: File {
    result.project.removed.has(file)
      == (starter.files.has(file)
        and not is_listed(listed, root, file.path)
        and (starter.required.has(file.path) or not Rules(starter.ignore).ignores(file.path)))
  }

  // A required file is missing just when it isn't below the root.
  claim every path: Text {
    result.project.missing_required.has(path)
      == (starter.required.has(path) and not is_listed(listed, root, path))
  }

  // What's left out was listed, and its reason is true.
  claim every line in result.left_out {
    any file in listed { file.path == line.path and file.size == line.size }
  }

  claim every line in result.left_out {
    (line.reason is :outside_root) == not line.path.starts_with(root)
  }

  claim every line in result.left_out {
    if line.path.strip_prefix(root) is some(path) {
      not starter.required.has(path) and Rules(starter.ignore).ignores(path)
    }
  }

  // The search for the root sees work just when the project has something added or changed.
  claim listed.any(file => starter.lookup().is_work(file, root))
    == result.project.files.any(kept => kept.change != :unchanged)

  // Something is left out for being outside the root just when a listed file is.
  claim result.left_out.any(file => file.reason is :outside_root)
    == listed.any(file => not file.path.starts_with(root))

  lookup = starter.lookup()
  var files = List<Included>(), left_out = List<LeftOut>()
  for done, file in listed {
    // Each file goes into one list or the other.
    invariant every earlier in listed[..done] {
      files.any(kept => is_copy_of(kept, earlier, root))
        or left_out.any(line => line.path == earlier.path)
    }

    invariant every line in left_out {
      (line.reason is :outside_root) == not line.path.starts_with(root)
    }

    proof listing.prefix_strips(file.path, root)
    path = file.path.strip_prefix(root) else {
      left_out.push(LeftOut { path: file.path, size: file.size, reason: :outside_root })
      continue
    }

    pattern = lookup.rules.pattern_ignoring(path)
    if pattern is some(ignoring) and not lookup.required.has(path) {
      left_out.push(LeftOut { path: file.path, size: file.size, reason: :ignored(ignoring) })
    } else {
      content = file.content()
      files.push(Included {
        path,
        content,
        change: lookup.compare(path, content),
        despite: pattern,
      })
    }
  }

  present = Set.of(listed.filter_map(file => file.path.strip_prefix(root)))
  prove every path: Text { present.has(path) == is_listed(listed, root, path) }
  removed =
    starter.files.filter(file => not present.has(file.path) and not lookup.leaves_out(file.path))
  missing_required = starter.required.filter(path => not present.has(path))
  Plan { project: Project { root, files, removed, missing_required }, left_out }
}

pub spec fn in_kit(starter: Kit, content: Content) -> Bool {
  any file in starter.files { file.content() == content }
}

pub spec fn Project.owed(self, starter: Kit) -> List<Content> {
  listing.new_contents(@files.map(file => file.content), starter.files.map(file => file.content()))
}

// Returns the files whose bytes have to come from the student, with one for each content. So a
// starter file that was only moved isn't here, and nor is a second copy of a file, or an empty one.
pub fn Project.to_send(self, starter: Kit) -> List<Included> {
  claim result.map(file => file.content) == @owed(starter)

  // Only the project's own files are asked for, so none that's left out, and none that's empty.
  claim every wanted in result { @files.has(wanted) and wanted.content.size > 0 }

  // Nothing is asked for that the starter kit has, and nothing twice.
  claim every wanted in result { not in_kit(starter, wanted.content) }

  claim every i in 0..result.size {
    every j in 0..i { result[i].content != result[j].content }
  }

  // With the starter kit, it's enough to rebuild the project.
  claim every file in @files {
    file.content.size == 0
      or in_kit(starter, file.content)
      or result.any(wanted => wanted.content == file.content)
  }

  var known = Set.of(starter.files.map(file => file.content())), wanted = List<Included>()
  spec contents = @files.map(file => file.content)
  spec originals = starter.files.map(file => file.content())
  for done, file in @files {
    invariant wanted.map(sent => sent.content) == listing.new_contents(contents[..done], originals)
    invariant every content: Content {
      known.has(content)
        == (in_kit(starter, content) or wanted.any(sent => sent.content == content))
    }

    proof unfold listing.new_contents(contents[..done + 1], originals)
    if file.content.size > 0 and known.add(file.content) { wanted.push(file) }
  }

  wanted
}

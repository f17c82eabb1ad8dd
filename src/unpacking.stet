// Which paths may go into a zip, which may be unpacked on Windows or a Mac. These rules are only
// for a project or a kit, since the rest of a listing is never unpacked.
import ./listing { BadPath }

spec fn is_portable(path: [u8]) -> Bool {
  not (path.size >= 2 and path[0] is 'a'..='z' | 'A'..='Z' and path[1] == ':')
    and (every name in path.parts('/') { name.last() != '.' and name.last() != ' ' })
    and every byte in path { byte >= 0x20 and byte != 0x7f }
}

fn check_names(path: Str) {
  claim succeeds == is_portable(path)

  if path.bytes is [first, ':', ..] and first.is_letter() {
    fail BadPath { path, fault: :drive_letter }
  }

  if path.split('/').any(name => name.ends_with(".") or name.ends_with(" ")) {
    fail BadPath { path, fault: :bad_ending }
  }

  if path.bytes.any(byte => byte is 0..=0x1f | 0x7f) { fail BadPath { path, fault: :unprintable } }
}

// Whether, ignoring case, `path` is `other` or a folder above it.
spec fn is_in_the_way(path: Str, other: Str) -> Bool {
  (other.lower_ascii() + "/").starts_with(path.lower_ascii() + "/")
}

spec fn has_room(paths: [Text], at: Int) -> Bool {
  require 0 <= at < paths.size

  every other_at, other in paths { other_at == at or not is_in_the_way(other, paths[at]) }
}

fn check_clashes(paths: [Text]) {
  claim succeeds == every at in 0..paths.size { has_room(paths, at) }

  // Each path is written as a folder would be, so that it can be found among those above another.
  as_folders = paths.map(path => path.lower_ascii() + "/")
  var places = Map<Text, Int>()
  for at, folder in as_folders {
    invariant every done in 0..at { places.get(as_folders[done]) == done }
    invariant every key, place in places { 0 <= place < at and as_folders[place] == key }

    if places.get(folder) is some(other_at) {
      fail BadPath { path: paths[at], fault: :clash, other: paths[other_at] }
    }

    places[folder] = at
  }

  for at, path in paths {
    invariant every done in 0..at { has_room(paths, done) }

    for folder in listing.folders_above(as_folders[at]) {
      if places.get(folder) is some(other_at) and other_at != at {
        fail BadPath { path, fault: :clash, other: paths[other_at] }
      }
    }

    prove every other_at, folder in as_folders {
      listing.names_a_folder(folder) and (other_at == at or not as_folders[at].starts_with(folder))
    }
  }
}

// Whether every path is portable, and none is in another's way.
pub spec fn all_unpack_safely(paths: [Text]) -> Bool {
  opaque

  every at, path in paths { is_portable(path) and has_room(paths, at) }
}

// A bad path is refused, since renaming its file or leaving it out would spoil the project.
pub fn check_paths(paths: [Text]) {
  claim succeeds == all_unpack_safely(paths)

  proof unfold all_unpack_safely(paths)
  for path in paths { check_names(path) }
  check_clashes(paths)
}

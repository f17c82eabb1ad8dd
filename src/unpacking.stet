// Which paths may go into a zip, which may be unpacked on Windows or a Mac. These rules are only
// for a project or a kit, since the rest of a listing is never unpacked.

spec fn is_portable(path: [u8]) -> Bool {
  not (path.size >= 2 and path[0] is 'a'..='z' | 'A'..='Z' and path[1] == ':')
    and (every name in path.parts('/') { name.last() != '.' and name.last() != ' ' })
    and every byte in path { byte >= 0x20 and byte != 0x7f }
}

// Whether, ignoring case, `path` is `other` or a folder above it.
spec fn is_in_the_way(path: Str, other: Str) -> Bool {
  (other.lower_ascii() + "/").starts_with(path.lower_ascii() + "/")
}

pub spec fn is_safe(paths: [Text]) -> Bool {
  every at, path in paths {
    is_portable(path)
      and every other_at, other in paths { other_at == at or not is_in_the_way(other, path) }
  }
}

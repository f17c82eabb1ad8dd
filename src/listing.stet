// A folder's listing: the path, size and checksum of each file in it.
import codec
import json { Json }
import sha256
import unicode

const max_path_bytes = 1_024
const max_path_depth = 64

const empty_checksum = "e3b0c44298fc1c149afbf4c8996fb92427ae41e4649b934ca495991b7852b855"
const hex_digits = ascii_set("0123456789abcdef")

pub type Checksum = Text
  where it.size == 64 and it.skip(0, hex_digits) == 64, "must be a SHA-256 in lower-case hex"

// What a file holds. Two files with the same Content have the same bytes.
pub data Content { sha256: Checksum, size: Size }
pub Content is Ordered

pub fn Content.of(bytes: [u8]) -> Content {
  Content { sha256: codec.hex(sha256.sha256(bytes)), size: bytes.size }
}

// Each of these contents once, apart from those that are empty or known.
pub spec fn new_contents(contents: [Content], known: [Content]) -> List<Content> {
  opaque

  claim every content: Content {
    result.has(content) == (contents.has(content) and content.size > 0 and not known.has(content))
  }

  claim result.all_distinct(content => content)

  last = contents.last() else return []
  earlier = new_contents(contents[..contents.size - 1], known)
  if last.size == 0 or known.has(last) or earlier.has(last) { earlier } else { earlier + [last] }
}

pub data File is Json { path: Text, size: Size, sha256: Checksum }

pub fn File.content(self) -> Content { Content { sha256: @sha256, size: @size } }

pub table Fault  | message: Literal {
  unsafe_path    | "must be names joined by /, with no backslash, no NUL, and no name that's empty, . or .."
  long_path      | "must have at most 1,024 bytes and 64 names"
  listed_twice   | "is listed twice"
  file_as_folder | "is listed both as a file and as a folder"
  bad_empty_file | "has size 0, but not the checksum of an empty file"
  bad_pattern    | "is too long for a pattern"
  drive_letter   | "begins like a Windows drive, so rename it without the colon"
  bad_ending     | "has a name that ends in a dot or a space, so rename that file or folder"
  unprintable    | "has a name with a control character, so rename that file or folder"
  clash          | "clashes with another path, ignoring case"
}

// `other` is the path that it clashes with.
pub data BadPath { path: Text, fault: Fault, other: Text? = none }

// A mentor unpacks these paths, so none may lead out of their folder. See also unpacking.stet.
pub spec fn stays_inside_spec(path: [u8]) -> Bool {
  not path.has('\\')
    and not path.has(0)
    and every name in path.parts('/') { name != "" and name != "." and name != ".." }
}

fn stays_inside(path: Str) -> Bool {
  not path.has('\\')
    and not path.has(0)
    and path.split('/').all(name => name != "" and name != "." and name != "..")
}

spec fn is_short(path: [u8]) -> Bool { path.size <= 1_024 and path.parts('/').size <= 64 }

// Returns the one spelling of a path that's stored and compared. A Mac may list the letter أ as two
// characters where other systems list one, and the starter's file has to be found either way.
pub fn clean_path(given: Str) -> Text {
  claim succeeds == (stays_inside_spec(unicode.nfc(given)) and is_short(unicode.nfc(given)))
  claim if succeeds { result == unicode.nfc(given) }

  path = unicode.nfc(given)
  if path.size > max_path_bytes or path.count("/") >= max_path_depth {
    fail BadPath { path: path.first_bytes(max_path_bytes), fault: :long_path }
  }

  if not stays_inside(path) { fail BadPath { path, fault: :unsafe_path } }
  path
}

// A folder is written as what the paths below it begin with: "" for the top, or as in "a/b/". A
// caller may leave out the last slash.
pub fn clean_folder(given: Str) -> Text {
  if given == "" { "" } else { "{clean_path(given.trim_suffix("/"))}/" }
}

pub spec fn names_a_folder(text: Str) -> Bool { text.size == 0 or text[text.size - 1] == '/' }

// Returns the folders that hold this path, from the top down.
pub fn folders_above(path: Str) -> List<Str> {
  claim every folder in result { names_a_folder(folder) and path.starts_with(folder) }
  claim every folder: Text {
    if names_a_folder(folder) and path.starts_with(folder) { result.has(folder) }
  }

  claim result.all_distinct(folder => folder.size)

  var folders: List<Str> = [""]
  for at, byte in path.bytes {
    if byte == '/' { folders.push(path[..at + 1]) }
  }

  folders
}

pub spec fn is_in_order(files: [File]) -> Bool {
  every i in 0..files.size {
    every j in 0..i { files[j].path <= files[i].path }
  }
}

pub spec fn has_no_path_twice(files: [File]) -> Bool { files.all_distinct(file => file.path) }

spec fn is_respelled(file: File, original: File) -> Bool {
  file.path == unicode.nfc_spec(original.path) and file.content() == original.content()
}

// Returns the files with clean paths, sorted by them. Fails unless one real folder could hold them.
pub fn checked(given: [File]) -> List<File> {
  // No file is lost or made up, and none gets another's checksum.
  claim if succeeds {
    result.size == given.size
      and (every original in given { result.any(file => is_respelled(file, original)) })
      and (every file in result { given.any(original => is_respelled(file, original)) })
  }

  // When they're unpacked, none lands outside the folder, on another, or inside another.
  claim if succeeds { is_in_order(result) and has_no_path_twice(result) }
  claim if succeeds {
    every file in result { stays_inside_spec(file.path) and is_short(file.path) }
  }

  claim if succeeds {
    every file in result {
      every other in result { not other.path.starts_with(file.path + "/") }
    }
  }

  var files = given.map(file => File { ..file, path: clean_path(file.path) })
  files.sort_by(file => file.path[..])

  for at, file in files {
    path = file.path
    if at > 0 and files[at - 1].path == path { fail BadPath { path, fault: :listed_twice } }
    if below(files, "{path}/").first() is some(inner) {
      fail BadPath { path, fault: :file_as_folder, other: inner.path }
    }

    if file.size == 0 and file.sha256 != empty_checksum {
      fail BadPath { path, fault: :bad_empty_file }
    }
  }

  files
}

// Returns the files that are below a folder, at any depth.
pub fn below(files: [File], folder: Str) -> [File] {
  proved require is_in_order(files)
  claim every file in result { files.has(file) and file.path.starts_with(folder) }
  claim every file in files {
    if file.path.starts_with(folder) { result.has(file) }
  }

  rest = files[files.partition_point(file => file.path < folder)..]

  // Whatever sorts between a folder and a path below it is below it too, so its files come first.
  prove rest.is_partitioned(file => file.path.starts_with(folder))
  rest[..rest.partition_point(file => file.path.starts_with(folder))]
}

// A folder never ends in the middle of one of a path's characters.
pub proof fn prefix_strips(path: Str, folder: Str) {
  claim if path.starts_with(folder) { path.is_boundary(folder.size) }
}

pub fn is_folder(files: [File], path: Str) -> Bool {
  proved require is_in_order(files)
  claim result == files.any(file => file.path.starts_with(path + "/"))

  not below(files, "{path}/").is_empty()
}

// A folder's listing: the path, size and checksum of each file in it.
import codec
import json { Json }
import sha256
import unicode

const max_path_bytes = 1_024
const max_path_depth = 64

const empty_checksum = "e3b0c44298fc1c149afbf4c8996fb92427ae41e4649b934ca495991b7852b855"
const hex_digits = ascii_set("0123456789abcdef")

pub type Checksum = Text
  where it.size == 64 and it.skip(0, hex_digits) == 64, "must be a SHA-256 in lower-case hex"

// What a file holds. Two files with the same Content have the same bytes.
pub data Content { sha256: Checksum, size: Size }
pub Content is Ordered

pub fn Content.of(bytes: [u8]) -> Content {
  Content { sha256: codec.hex(sha256.sha256(bytes)), size: bytes.size }
}

pub data File is Json { path: Text, size: Size, sha256: Checksum }

pub fn File.content(self) -> Content { Content { sha256: @sha256, size: @size } }

pub table Fault  | message: Literal {
  unsafe_path    | "must be names joined by /, with no backslash, no NUL, and no name that's empty, . or .."
  long_path      | "must have at most 1,024 bytes and 64 names"
  listed_twice   | "is listed twice"
  file_as_folder | "is listed both as a file and as a folder"
  bad_empty_file | "has size 0, but not the checksum of an empty file"
  bad_pattern    | "is too long for a pattern"
}

pub data BadPath { path: Text, fault: Fault }

// Returns the one spelling of a path that's stored and compared. A Mac may list the letter أ as two
// characters where other systems list one, and the starter's file has to be found either way.
pub fn clean_path(given: Str) -> Text {
  path = unicode.nfc(given)
  if path.size > max_path_bytes or path.count("/") >= max_path_depth {
    fail BadPath { path: path.first_bytes(max_path_bytes), fault: :long_path }
  }

  if not stays_inside(path) { fail BadPath { path, fault: :unsafe_path } }
  path
}

// A mentor unpacks these paths, so none may lead out of their folder on any system.
fn stays_inside(path: Str) -> Bool {
  not path.has('\\')
    and not path.has(0)
    and path.split('/').all(name => name != "" and name != "." and name != "..")
}

// A folder is written as what the paths below it begin with: "" for the top, or as in "a/b/". A
// caller may leave out the last slash.
pub fn clean_folder(given: Str) -> Text {
  if given == "" { "" } else { "{clean_path(given.trim_suffix("/"))}/" }
}

// Returns the folders that hold this path, from the top down.
pub fn folders_above(path: Str) -> List<Str> {
  var folders: List<Str> = [""]
  for at, byte in path.bytes {
    if byte == '/' { folders.push(path[..at + 1]) }
  }

  folders
}

// Returns the files with clean paths, sorted by them. Fails unless one real folder could hold them.
pub fn checked(given: [File]) -> List<File> {
  var files = given.map(file => File { ..file, path: clean_path(file.path) })
  files.sort_by(file => file.path[..])

  for at, file in files {
    path = file.path
    if at > 0 and files[at - 1].path == path { fail BadPath { path, fault: :listed_twice } }
    if is_folder(files, path) { fail BadPath { path, fault: :file_as_folder } }
    if file.size == 0 and file.sha256 != empty_checksum {
      fail BadPath { path, fault: :bad_empty_file }
    }
  }

  files
}

// Returns the files that are below a folder, at any depth. They have to be sorted by path.
pub fn below(files: [File], folder: Str) -> [File] {
  rest = files[files.partition_point(file => file.path < folder)..]
  rest[..rest.partition_point(file => file.path.starts_with(folder))]
}

pub fn is_folder(files: [File], path: Str) -> Bool { not below(files, "{path}/").is_empty() }

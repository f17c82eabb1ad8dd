// A teacher's starter kit, with the rules for what's handed in. Its paths are below the root.
import unicode
import ./ignoring { Pattern, Rules }
import ./listing { BadPath, Content, File }
import ./unpacking

pub data Kit { files: List<File>, required: List<Text>, ignore: List<Pattern> }

pub spec fn Kit.unpacks_safely(self) -> Bool {
  unpacking.all_unpack_safely(@files.map(file => file.path))
    and unpacking.all_unpack_safely(@required)
}

// A required file needn't be in the starter, since the student may have to create it.
pub fn checked(given_files: [File], given_required: [Text], given_ignore: [Pattern]) -> Kit {
  claim if succeeds { result.files == listing.checked(given_files) }
  claim if succeeds { result.unpacks_safely() }

  // The required paths are the teacher's, spelled as a listing's are.
  claim if succeeds {
    (every path in given_required { result.required.has(listing.clean_path(path)) })
      and every path in result.required { listing.stays_inside_spec(path) }
  }

  claim if succeeds {
    every path in result.required { given_required.any(given => path == unicode.nfc_spec(given)) }
  }

  // The last match wins, so the patterns keep their order, and one that's repeated stays.
  claim if succeeds {
    result.ignore.size == given_ignore.size
      and every at, given in given_ignore { result.ignore[at] == unicode.nfc_spec(given) }
  }

  files = listing.checked(given_files)
  unpacking.check_paths(files.map(file => file.path))

  var required = given_required.map(path => listing.clean_path(path)).sorted()
  required.dedup()
  unpacking.check_paths(required)
  for path in required {
    if listing.is_folder(files, path) { fail BadPath { path, fault: :file_as_folder } }
  }

  ignore = given_ignore.map(pattern => {
    Pattern.of(unicode.nfc(pattern)) else fail BadPath { path: pattern, fault: :bad_pattern }
  })

  Kit { files, required, ignore }
}

// A kit in the form for looking up many paths.
pub data Lookup { starter: Map<Text, Content>, required: Set<Text>, rules: Rules }

pub fn Kit.lookup(self) -> Lookup {
  claim every path: Text { result.starter.has(path) == @has_path(path) }
  claim every path: Text { result.required.has(path) == @required.has(path) }
  claim if listing.has_no_path_twice(@files) {
    every path: Text {
      every content: Content { result.compare(path, content) == @change_of(path, content) }
    }
  }

  Lookup {
    starter: Map.of(@files, file => (file.path, file.content())),
    required: Set.of(@required),
    rules: Rules(@ignore),
  }
}

pub fn Lookup.leaves_out(self, path: Str) -> Bool {
  not @required.has(path) and @rules.ignores(path)
}

// Returns the starter and required paths that a project would hand in, if it had them.
pub fn Lookup.expected_paths(self) -> Set<Text> {
  claim every path: Text {
    result.has(path) == (@required.has(path) or (@starter.has(path) and not @rules.ignores(path)))
  }

  Set.of(@starter.keys().filter(path => not @leaves_out(path))).union(@required)
}

pub type Change = added | changed | unchanged

// These say what the kit means for a file, without the Lookup that the code uses.
pub spec fn Kit.has_path(self, path: Str) -> Bool { @files.any(file => file.path == path) }

pub spec fn Kit.names(self, path: Str) -> Bool { @has_path(path) or @required.has(path) }

pub spec fn Kit.has_file(self, path: Str, content: Content) -> Bool {
  @files.any(
    file => file.path == path and file.sha256 == content.sha256 and file.size == content.size
  )
}

pub spec fn Kit.change_of(self, path: Str, content: Content) -> Change {
  if @has_file(path, content) { :unchanged } else if @has_path(path) { :changed } else { :added }
}

pub fn Lookup.compare(self, path: Str, content: Content) -> Change {
  original = @starter.get(path) else return :added
  if original == content { :unchanged } else { :changed }
}

// Whether this file would be handed in as added or changed, if `root` were the project's.
pub fn Lookup.is_work(self, file: File, root: Str) -> Bool {
  path = file.path.strip_prefix(root) else return false
  @compare(path, file.content()) != :unchanged and not @leaves_out(path)
}

pub spec fn Kit.owed(self) -> List<Content> {
  listing.new_contents(@files.map(file => file.content()), [])
}

// Returns the files that the teacher has to upload, with one for each content that isn't empty.
pub fn Kit.to_send(self) -> List<File> {
  claim result.map(file => file.content()) == @owed()

  var known = Set<Content>(), wanted = List<File>()
  spec contents = @files.map(file => file.content())
  for done, file in @files {
    invariant wanted.map(sent => sent.content()) == listing.new_contents(contents[..done], [])
    invariant every content: Content {
      known.has(content) == listing.new_contents(contents[..done], []).has(content)
    }

    if file.size > 0 and known.add(file.content()) { wanted.push(file) }
  }

  wanted
}

// Finds the project inside a messy folder, by comparing each folder in it with the starter kit.
import ./kit { Kit, Lookup }
import ./listing { File }

// A folder that may be the project's root.
// - `fit` is how many of the kit's starter and required paths are below it. What the files hold
//   doesn't count, or an untouched copy of the starter would beat the student's work.
// - `has_work` is whether it would hand in any added or changed file.
// - `is_buried` is whether a candidate above it would ignore it, as it would a package in
//   node_modules.
pub data Candidate { root: Text, fit: Int, has_work: Bool, is_buried: Bool }

// Whether this file is at one of the kit's starter or required paths below the folder `root`.
spec fn adds_to_fit(lookup: Lookup, file: File, root: Str) -> Bool {
  listing.names_a_folder(root)
    and file.path.strip_prefix(root) is some(path)
    and (lookup.starter.has(path) or lookup.required.has(path))
}

pub spec fn fit_of(lookup: Lookup, listed: [File], root: Str) -> Int {
  listed.count(file => adds_to_fit(lookup, file, root))
}

pub spec fn has_work_in(lookup: Lookup, listed: [File], root: Str) -> Bool {
  listed.any(file => lookup.is_work(file, root))
}

// Returns the folders that could be the project, which are those to offer the student.
pub fn find(starter: Kit, listed: [File]) -> List<Candidate> {
  proved require listing.is_in_order(listed)

  shortlist(candidates(starter.lookup(), listed))
}

spec fn may_be_the_work(folder: Candidate, all: [Candidate]) -> Bool {
  folder.has_work and not folder.is_buried and every other in all { other.fit <= 2 * folder.fit }
}

// The best fit alone could be an untouched copy of the starter, or someone else's package, when the
// student has deleted a starter file. So the best that's neither is put beside it. It could also be
// an earlier try, which no listing can tell from the real one. So all work that fits at least half
// as well is offered too.
fn shortlist(all: [Candidate]) -> List<Candidate> {
  // No tie is broken for the student: every folder that fits best is offered.
  claim every folder in all {
    if all.all(other => other.fit <= folder.fit) { result.has(folder) }
  }

  // An untouched folder is never the only one offered while another has the student's work.
  claim if all.any(folder => folder.has_work) { result.any(folder => folder.has_work) }

  // Work that looks like the assignment is never passed over, unless it's in an ignored folder.
  claim every folder in all {
    if may_be_the_work(folder, all) { result.has(folder) }
  }

  // If the best fit has work and isn't in an ignored folder, the student is asked about no other,
  // unless that ties with it or may be the work.
  claim every folder in all {
    if folder.has_work and not folder.is_buried and all.all(other => other.fit <= folder.fit) {
      every offered in result { offered.fit == folder.fit or may_be_the_work(offered, all) }
    }
  }

  best = best_fit(all) else return []
  best_with_work = best_fit(all.filter(folder => folder.has_work))
  best_in_the_open = best_fit(all.filter(folder => folder.has_work and not folder.is_buried))
  all.filter(folder => {
    folder.fit == best
      or (folder.has_work and folder.fit == best_with_work)
      or (folder.has_work and not folder.is_buried and folder.fit == best_in_the_open)
      or (folder.has_work and not folder.is_buried and 2 * folder.fit >= best)
  })
}

fn best_fit(among: [Candidate]) -> Int? { among.max_by(folder => folder.fit)?.fit }

// Returns them in the order of their roots. A folder isn't a candidate if it's an ignored part of
// one that has work in it and fits at least as well.
fn candidates(lookup: Lookup, listed: [File]) -> List<Candidate> {
  proved require listing.is_in_order(listed)

  // A folder is only said to have work if a listed file below it is.
  claim every folder in result {
    if folder.has_work { listed.any(file => lookup.is_work(file, folder.root)) }
  }

  fits = count_fits(lookup, listed)
  var found = Map<Text, Candidate>()

  // A folder sorts after those above it, so they've been looked at by the time that it is.
  for root in fits.keys().sorted() {
    invariant every _, folder in found {
      if folder.has_work { listed.any(file => lookup.is_work(file, folder.root)) }
    }

    fit = fits.get(root) else panic("each key has a value")
    ignoring = listing.folders_above(root)
      .filter_map(above => found.get(above))
      .filter(above => lookup.rules.ignores(root[above.root.size..]))
    if ignoring.any(above => above.has_work and above.fit >= fit) { continue }

    has_work = holds_work(lookup, listed, root)
    found[root] = Candidate { root, fit, has_work, is_buried: not ignoring.is_empty() }
  }

  found.values()
}

// Returns the fit of each folder that has any of the kit's paths below it.
fn count_fits(lookup: Lookup, listed: [File]) -> Map<Text, Int> {
  claim every root: Text { (result.get(root) else 0) == fit_of(lookup, listed, root) }
  claim every _, fit in result { fit > 0 }

  var fits = Map<Text, Int>()
  for done, file in listed {
    invariant every root: Text {
      (fits.get(root) else 0) == fit_of(lookup, listed[..done], root)
    }

    invariant every _, fit in fits { fit > 0 }

    count_file(edit fits, lookup, file)
  }

  fits
}

fn count_file(edit fits: Map<Text, Int>, lookup: Lookup, file: File) {
  claim every root: Text {
    fits.get(root)
      == if adds_to_fit(lookup, file, root) {
        some(min(((old fits).get(root) else 0) + 1, Int.max_value()))
      } else {
        (old fits).get(root)
      }
  }

  folders = listing.folders_above(file.path)
  for done, folder in folders {
    invariant every root: Text {
      fits.get(root)
        == if adds_to_fit(lookup, file, root) and folders[..done].has(root) {
          some(min(((old fits).get(root) else 0) + 1, Int.max_value()))
        } else {
          (old fits).get(root)
        }
    }

    prove not folders[..done].has(folder)
    path = file.path[folder.size..]
    if lookup.starter.has(path) or lookup.required.has(path) { fits.increment(folder) }
  }
}

fn holds_work(lookup: Lookup, listed: [File], root: Str) -> Bool {
  proved require listing.is_in_order(listed)
  claim result == has_work_in(lookup, listed, root)

  listing.below(listed, root).any(file => lookup.is_work(file, root))
}

// Finds the project inside a messy folder, by comparing each folder in it with the starter kit.
//
// Each spec function stands above the code that it checks, and the file builds up to `find`. One
// that has a twin in the code has the twin's name, with `_spec`. Those that take `listed` speak of
// any folder in a listing, and the methods of Candidate speak only of what the search has found.
import ./kit { Kit, Lookup }
import ./listing { File }

// A folder that may be the project's root.
// - `fit` is how many of the kit's starter and required paths it would hand in. What the files hold
//   doesn't count, or an untouched copy of the starter would beat the student's work.
// - `has_work` is whether it would hand in any added or changed file.
// - `is_buried` is whether a candidate above it would ignore it, as it would a package in
//   node_modules.
pub data Candidate { root: Text, fit: Int, has_work: Bool, is_buried: Bool }

// Whether the folder `root` would hand this file in, at one of the kit's starter or required paths.
pub spec fn adds_to_fit(lookup: Lookup, file: File, root: Str) -> Bool {
  listing.names_a_folder(root)
    and file.path.strip_prefix(root) is some(path)
    and (lookup.required.has(path) or (lookup.starter.has(path) and not lookup.rules.ignores(path)))
}

pub spec fn fit_of(lookup: Lookup, listed: [File], root: Str) -> Int {
  listed.count(file => adds_to_fit(lookup, file, root))
}

// Returns the fit of each folder that has any.
fn count_fits(lookup: Lookup, listed: [File]) -> Map<Text, Int> {
  claim every root: Text { (result.get(root) else 0) == fit_of(lookup, listed, root) }
  claim every _, fit in result { fit > 0 }

  expected = lookup.expected_paths()
  var fits = Map<Text, Int>()
  for file in listed { count_file(edit fits, expected, file) }

  fits
}

spec fn is_at_one_of(paths: Set<Text>, file: File, root: Str) -> Bool {
  listing.names_a_folder(root) and file.path.strip_prefix(root) is some(path) and paths.has(path)
}

fn count_file(edit fits: Map<Text, Int>, expected: Set<Text>, file: File) {
  claim every root: Text {
    fits.get(root)
      == if is_at_one_of(expected, file, root) {
        some(min(((old fits).get(root) else 0) + 1, Int.max_value()))
      } else {
        (old fits).get(root)
      }
  }

  folders = listing.folders_above(file.path)
  for done, folder in folders {
    invariant every root: Text {
      fits.get(root)
        == if is_at_one_of(expected, file, root) and folders[..done].has(root) {
          some(min(((old fits).get(root) else 0) + 1, Int.max_value()))
        } else {
          (old fits).get(root)
        }
    }

    prove not folders[..done].has(folder)
    if expected.has(file.path[folder.size..]) { fits.increment(folder) }
  }
}

// Whether the folder `root` would hand in an added or changed file.
pub spec fn has_work_spec(lookup: Lookup, listed: [File], root: Str) -> Bool {
  listed.any(file => lookup.is_work(file, root))
}

fn has_work(lookup: Lookup, listed: [File], root: Str) -> Bool {
  proved require listing.is_in_order(listed)
  claim result == has_work_spec(lookup, listed, root)

  listing.below(listed, root).any(file => lookup.is_work(file, root))
}

fn those_with_work(lookup: Lookup, listed: [File], roots: [Text]) -> Set<Text> {
  proved require listing.is_in_order(listed)
  claim every root in roots { result.has(root) == has_work_spec(lookup, listed, root) }

  var with_work = Set<Text>()
  for done, root in roots {
    invariant every other: Text {
      with_work.has(other) == (roots[..done].has(other) and has_work_spec(lookup, listed, other))
    }

    if has_work(lookup, listed, root) { with_work.add(root) }
  }

  with_work
}

// Whether the patterns would ignore this folder, read from any folder above it, candidate or not.
pub spec fn is_ignored_spec(lookup: Lookup, root: Str) -> Bool {
  any outer: Text {
    listing.names_a_folder(outer)
      and outer != root
      and root.strip_prefix(outer) is some(part)
      and lookup.rules.ignores(part)
  }
}

pub fn is_ignored(lookup: Lookup, root: Str) -> Bool {
  claim result == is_ignored_spec(lookup, root)

  listing.folders_above(root)
    .any(outer => outer != root and lookup.rules.ignores(root[outer.size..]))
}

// Whether `outer` is a candidate that would ignore the folder `root`.
pub spec fn buries(lookup: Lookup, listed: [File], outer: Str, root: Str) -> Bool {
  fit_of(lookup, listed, outer) > 0
    and outer != root
    and root.strip_prefix(outer) is some(part)
    and lookup.rules.ignores(part)
}

pub spec fn is_buried(lookup: Lookup, listed: [File], root: Str) -> Bool {
  any outer: Text { buries(lookup, listed, outer, root) }
}

fn candidates_burying(lookup: Lookup, fits: Map<Text, Int>, root: Str) -> List<Str> {
  claim every outer: Text {
    result.has(outer)
      == (fits.has(outer)
        and listing.names_a_folder(outer)
        and outer != root
        and root.strip_prefix(outer) is some(part)
        and lookup.rules.ignores(part))
  }

  listing.folders_above(root).filter(outer => {
    outer != root and fits.has(outer) and lookup.rules.ignores(root[outer.size..])
  })
}

// A candidate can't be offered if it's an ignored part of one that has work and fits as well.
pub spec fn is_eligible(lookup: Lookup, listed: [File], root: Str) -> Bool {
  fit_of(lookup, listed, root) > 0 and not any outer: Text {
    buries(lookup, listed, outer, root)
      and has_work_spec(lookup, listed, outer)
      and fit_of(lookup, listed, outer) >= fit_of(lookup, listed, root)
  }
}

// Whether all that this candidate says of its folder is true.
spec fn is_described(lookup: Lookup, listed: [File], folder: Candidate) -> Bool {
  folder.fit == fit_of(lookup, listed, folder.root)
    and folder.has_work == has_work_spec(lookup, listed, folder.root)
    and folder.is_buried == is_buried(lookup, listed, folder.root)
}

// Returns those that are eligible, in the order of their roots.
fn candidates(lookup: Lookup, listed: [File]) -> List<Candidate> {
  proved require listing.is_in_order(listed)
  claim every folder in result {
    is_eligible(lookup, listed, folder.root) and is_described(lookup, listed, folder)
  }

  claim every root: Text {
    if is_eligible(lookup, listed, root) { result.any(folder => folder.root == root) }
  }

  claim result.all_distinct(folder => folder.root)

  fits = count_fits(lookup, listed)
  roots = fits.keys().sorted()
  with_work = those_with_work(lookup, listed, roots)
  prove every root: Text {
    if fits.has(root) { with_work.has(root) == has_work_spec(lookup, listed, root) }
  }

  prove roots.all_distinct(root => root)

  var found = List<Candidate>()
  for done, root in roots {
    invariant every folder in found { roots[..done].has(folder.root) }

    fit = fits[root]
    burying = candidates_burying(lookup, fits, root)
    prove every outer: Text { burying.has(outer) == buries(lookup, listed, outer, root) }
    is_ineligible = burying.any(outer => with_work.has(outer) and fits[outer] >= fit)
    prove is_ineligible == not is_eligible(lookup, listed, root)
    if is_ineligible { continue }

    prove if burying.size > 0 { buries(lookup, listed, burying[0], root) }
    found.push(Candidate {
      root,
      fit,
      has_work: with_work.has(root),
      is_buried: not burying.is_empty(),
    })
  }

  found
}

// Whether this is unburied work with at least half of the best fit in `all`.
spec fn Candidate.looks_like_work_among(self, all: [Candidate]) -> Bool {
  @has_work and not @is_buried and every other in all { other.fit <= 2 * @fit }
}

// Whether this is unburied work that fits better than all the rest, and over twice as well as any
// other that's unburied work.
spec fn Candidate.stands_out_among(self, all: [Candidate]) -> Bool {
  @has_work and not @is_buried and every other in all {
    other == self
      or (other.fit < @fit and (2 * other.fit < @fit or other.is_buried or not other.has_work))
  }
}

// The best fit alone could be an untouched copy of the starter, or someone else's package, when the
// student has deleted a starter file. So the best that's neither is put beside it. It could also be
// an earlier try, which no listing can tell from the real one. So all work that fits at least half
// as well is offered too.
fn shortlist(all: [Candidate]) -> List<Candidate> {
  claim every folder in result { all.has(folder) }
  claim if all.all_distinct(folder => folder.root) { result.all_distinct(folder => folder.root) }

  // No tie is broken for the student: every folder that fits best is offered.
  claim every folder in all {
    if all.all(other => other.fit <= folder.fit) { result.has(folder) }
  }

  // An untouched folder is never the only one offered while another has the student's work.
  claim if all.any(folder => folder.has_work) { result.any(folder => folder.has_work) }

  // Work that looks like the assignment is never passed over, unless it's in an ignored folder.
  claim every folder in all {
    if folder.looks_like_work_among(all) { result.has(folder) }
  }

  // If the best fit has work and isn't in an ignored folder, the student is asked about no other,
  // unless that ties with it or looks like work.
  claim every folder in all {
    if folder.has_work and not folder.is_buried and all.all(other => other.fit <= folder.fit) {
      every offered in result {
        offered.fit == folder.fit or offered.looks_like_work_among(all)
      }
    }
  }

  claim every folder in all {
    if folder.stands_out_among(all) {
      result.has(folder) and result.all(offered => offered == folder)
    }
  }

  best = best_fit(all) else return []
  best_with_work = best_fit(all.filter(folder => folder.has_work))
  best_in_the_open = best_fit(all.filter(folder => folder.has_work and not folder.is_buried))
  all.filter(folder => {
    folder.fit == best
      or (folder.has_work and folder.fit == best_with_work)
      or (folder.has_work and not folder.is_buried and folder.fit == best_in_the_open)
      or (folder.has_work and not folder.is_buried and 2 * folder.fit >= best)
  })
}

fn best_fit(among: [Candidate]) -> Int? { among.max_by(folder => folder.fit)?.fit }

// Whether this folder is eligible, and no other has a better fit.
pub spec fn fits_best_in_listing(lookup: Lookup, listed: [File], root: Str) -> Bool {
  is_eligible(lookup, listed, root) and every other: Text {
    fit_of(lookup, listed, other) <= fit_of(lookup, listed, root)
  }
}

// Whether this is a candidate with work that lies in no ignored part of another.
pub spec fn is_unburied_work_in_listing(lookup: Lookup, listed: [File], root: Str) -> Bool {
  fit_of(lookup, listed, root) > 0
    and has_work_spec(lookup, listed, root)
    and not is_buried(lookup, listed, root)
}

// Whether this is unburied work with at least half of the best fit.
pub spec fn looks_like_work_in_listing(lookup: Lookup, listed: [File], root: Str) -> Bool {
  is_unburied_work_in_listing(lookup, listed, root) and every other: Text {
    fit_of(lookup, listed, other) <= 2 * fit_of(lookup, listed, root)
  }
}

// Whether this is the only folder that looks like the assignment, and the work is in it.
pub spec fn stands_out_in_listing(lookup: Lookup, listed: [File], root: Str) -> Bool {
  is_unburied_work_in_listing(lookup, listed, root) and every other: Text {
    if other != root and is_eligible(lookup, listed, other) {
      margin = if is_unburied_work_in_listing(lookup, listed, other) { 2 } else { 1 }
      margin * fit_of(lookup, listed, other) < fit_of(lookup, listed, root)
    }
  }
}

// Returns the folders that could be the project, which are those to offer the student.
pub fn find(starter: Kit, listed: [File]) -> List<Candidate> {
  spec lookup = starter.lookup()
  proved require listing.is_in_order(listed)

  // What the student is told about each choice is true, and none comes twice.
  claim every folder in result {
    is_eligible(lookup, listed, folder.root) and is_described(lookup, listed, folder)
  }

  claim result.all_distinct(folder => folder.root)

  // These are about every folder there could be, and not only those that the search came across.
  claim every root: Text {
    if fits_best_in_listing(lookup, listed, root) { result.any(folder => folder.root == root) }
  }

  claim every root: Text {
    if looks_like_work_in_listing(lookup, listed, root) {
      result.any(folder => folder.root == root)
    }
  }

  claim every root: Text {
    if stands_out_in_listing(lookup, listed, root) { result is [only] and only.root == root }
  }

  // If an eligible folder has work, however poorly it fits, then so does a folder on offer.
  claim every root: Text {
    if is_eligible(lookup, listed, root) and has_work_spec(lookup, listed, root) {
      result.any(folder => folder.has_work)
    }
  }

  all = candidates(starter.lookup(), listed)
  prove every root: Text {
    if stands_out_in_listing(lookup, listed, root) {
      all.any(folder => folder.root == root and folder.stands_out_among(all))
    }
  } by {
    prove every folder in all {
      if folder.root == root { folder.stands_out_among(all) }
    }
  }

  // No candidate buries such a folder, so it's among the eligible ones.
  prove every root: Text {
    if looks_like_work_in_listing(lookup, listed, root) {
      all.any(folder => folder.root == root and folder.looks_like_work_among(all))
    }
  } by {
    prove is_eligible(lookup, listed, root)
  }

  offered = shortlist(all)
  prove if offered.size > 1 { offered[0].root != offered[1].root }
  offered
}

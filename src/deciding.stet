// Decides what a listing leads to: a plan for its project, or a question about its root.
import error
import json { Json }
import ./intake { Listing }
import ./kit { Kit }
import ./listing { File }
import ./plan { Plan }
import ./roots { Candidate }
import ./submission { Question }
import ./unpacking

// The claim can't be on Project itself, since an earlier version may have stored unsafe ones.
pub type SafePlan { pub readonly plan: Plan }
  claim @plan.project.unpacks_safely()

// Returns the plan, if it's within the limits and its zip would be safe to unpack.
pub fn accept(starter: Kit, listed: [File], root: Str) -> SafePlan {
  proved require listing.is_in_order(listed)

  if listing.below(listed, root).is_empty() {
    fail error.new(422, "the listing has no such folder", code: "no_such_root")
  }

  made = plan.make(starter, listed, root)
  intake.check_size(made.project.files.map(file => (file.path[..], file.content)))
  unpacking.check_paths(made.project.files.map(file => file.path)) catch e {
    fail intake.refusal(e)
  }

  SafePlan { plan: made }
}

pub fn named_root(given: Str) -> Text {
  listing.clean_folder(given) catch e { fail intake.refusal(e) }
}

// With `root`, the student overrules the search.
pub data NewSubmission is Json { files: Listing, root: Text? = none }

pub type Decision = accepted(SafePlan) | ask(Question)

pub fn decide(starter: Kit, new: NewSubmission) -> Decision {
  // A root that the student names is taken, with no question.
  claim if succeeds and new.root is some(given) {
    result is :accepted(taken) and taken.plan.project.root == listing.clean_folder(given)
  }

  // If they name none, all that `decide_by_search` claims holds for the listing that they sent.
  claim if succeeds and new.root is none {
    decide_by_search(starter, listing.checked(new.files)) returns searched and result == searched
  }

  // A plan is for the whole of that listing.
  claim if succeeds and result is :accepted(taken) {
    taken.plan == plan.make(starter, listing.checked(new.files), taken.plan.project.root)
  }

  listed = listing.checked(new.files) catch e { fail intake.refusal(e) }
  if listed.is_empty() {
    fail error.bad_request("the listing has no files", code: "empty_listing")
  }

  given = new.root else return decide_by_search(starter, listed)
  :accepted(accept(starter, listed, named_root(given)))
}

pub type Why = no_match | several_match | ignored_folder | no_work

// Returns why the student has to be asked for the root, or none if it's the one folder on offer.
pub fn why_ask(starter: Kit, listed: [File], offered: [Candidate]) -> Why? {
  match offered {
    [] => :no_match
    [only] if roots.is_ignored(starter.lookup(), only.root) => :ignored_folder

    // If the folder is untouched, the work may be in any file outside it, whatever that's called.
    [only] if not only.has_work and listed.any(file => not file.path.starts_with(only.root)) =>
      :no_work
    [_] => none
    else => :several_match
  }
}

proof fn what_fits_is_handed_in(starter: Kit, listed: [File], root: Str) {
  claim if starter.lookup() returns lookup
      and plan.make(starter, listed, root) returns made
      and roots.fit_of(lookup, listed, root) > 0 {
    made.project.files.any(file => starter.names(file.path))
  }

  if starter.lookup() returns lookup and plan.make(starter, listed, root) returns made {
    prove every file in listed {
      if roots.adds_to_fit(lookup, file, root) and file.path.strip_prefix(root) is some(path) {
        starter.names(path) and made.project.files.any(kept => kept.path == path)
      }
    }
  }
}

fn decide_by_search(starter: Kit, listed: [File]) -> Decision {
  spec lookup = starter.lookup()
  proved require listing.is_in_order(listed)

  // The folder that's taken is the only one on offer.
  claim if succeeds and result is :accepted(taken) {
    roots.find(starter, listed) is [only] and only.root == taken.plan.project.root
  }

  // No other folder ties with the one that's taken, or looks like the work.
  claim if succeeds and result is :accepted(taken) {
    every root: Text {
      if roots.fits_best_in_listing(lookup, listed, root)
          or roots.looks_like_work_in_listing(lookup, listed, root) {
        root == taken.plan.project.root
      }
    }
  }

  // A folder that the patterns would ignore, as they would someone else's package, isn't taken.
  claim if succeeds and result is :accepted(taken) {
    not roots.is_ignored_spec(lookup, taken.plan.project.root)
  }

  // Files that are left out never get a folder taken: what it hands in has one of the kit's paths.
  claim if succeeds and result is :accepted(taken) {
    taken.plan.project.files.any(file => starter.names(file.path))
  }

  // An untouched starter isn't taken while a listed file is outside it. This compares the files
  // with the kit's, so it holds even if the plan labels them wrongly.
  claim if succeeds and result is :accepted(taken) and listing.has_no_path_twice(starter.files) {
    project = taken.plan.project
    project.files.any(file => not starter.has_file(file.path, file.content))
      or listed.all(file => file.path.starts_with(project.root))
  }

  // The report of a folder that's taken shows something added or changed, or nothing outside the
  // root. Unlike the claim on an untouched starter, this is about the labels, and any kit at all.
  claim if succeeds and result is :accepted(taken) {
    taken.plan.project.files.any(file => file.change != :unchanged)
      or taken.plan.left_out.all(file => file.reason is not :outside_root)
  }

  // If one folder stands out, and the patterns wouldn't ignore it, it's taken with no question.
  claim if succeeds {
    every root: Text {
      if roots.stands_out_in_listing(lookup, listed, root)
          and not roots.is_ignored_spec(lookup, root) {
        result is :accepted(taken) and taken.plan.project.root == root
      }
    }
  }

  // A question has all that's on offer, and the whole listing, since any folder may be chosen.
  claim if succeeds and result is :ask(question) {
    question.choices == roots.find(starter, listed) and question.listed == listed
  }

  // A lone folder is only asked about if it would be ignored, or has no work and a file outside it.
  claim if succeeds and result is :ask(question) and question.choices is [only] {
    roots.is_ignored_spec(lookup, only.root)
      or (not only.has_work and listed.any(file => not file.path.starts_with(only.root)))
  }

  choices = roots.find(starter, listed)
  if why_ask(starter, listed, choices) is not none { return :ask(Question { listed, choices }) }

  root = choices[0].root
  proof what_fits_is_handed_in(starter, listed, root)
  :accepted(accept(starter, listed, root))
}

// Decides what a listing leads to: a plan for its project, or a question about its root.
import error
import json { Json }
import ./intake { Listing }
import ./kit { Kit }
import ./listing { File }
import ./plan { Plan }
import ./roots { Candidate }
import ./submission { Question }
import ./unpacking

// The claim can't be on Project itself, since an earlier version may have stored unsafe ones.
pub type SafePlan { pub readonly plan: Plan }
  claim @plan.project.unpacks_safely()

// Returns the plan, if it's within the limits and its zip would be safe to unpack.
pub fn accept(starter: Kit, listed: [File], root: Str) -> SafePlan {
  proved require listing.is_in_order(listed)

  if listing.below(listed, root).is_empty() {
    fail error.new(422, "the listing has no such folder", code: "no_such_root")
  }

  made = plan.make(starter, listed, root)
  intake.check_size(made.project.files.map(file => (file.path[..], file.content)))
  unpacking.check_paths(made.project.files.map(file => file.path)) catch e {
    fail intake.refusal(e)
  }

  SafePlan { plan: made }
}

pub fn named_root(given: Str) -> Text {
  listing.clean_folder(given) catch e { fail intake.refusal(e) }
}

proof fn what_fits_is_handed_in(starter: Kit, listed: [File], root: Str) {
  claim if starter.lookup() returns lookup
      and plan.make(starter, listed, root) returns made
      and roots.fit_of(lookup, listed, root) > 0 {
    made.project.files.any(file => starter.names(file.path))
  }

  if starter.lookup() returns lookup and plan.make(starter, listed, root) returns made {
    prove every file in listed {
      if roots.adds_to_fit(lookup, file, root) and file.path.strip_prefix(root) is some(path) {
        starter.names(path) and made.project.files.any(kept => kept.path == path)
      }
    }
  }
}

// With `root`, the student overrules the search.
pub data NewSubmission is Json { files: Listing, root: Text? = none }

pub type Why = no_match | several_match | ignored_folder | no_work

// Returns why the student has to be asked for the root, or none if it's the one folder on offer.
pub fn why_ask(starter: Kit, listed: [File], offered: [Candidate]) -> Why? {
  match offered {
    [] => :no_match
    [only] if roots.is_ignored(starter.lookup(), only.root) => :ignored_folder

    // If the folder is untouched, the work may be in any file outside it, whatever that's called.
    [only] if not only.has_work and listed.any(file => not file.path.starts_with(only.root)) =>
      :no_work
    [_] => none
    else => :several_match
  }
}

pub type Decision = accepted(SafePlan) | ask(Question)

pub fn decide(starter: Kit, new: NewSubmission) -> Decision {
  // A root that the student didn't name is only taken if the project has something added or
  // changed, or if no listed file is outside it.
  claim if succeeds and new.root is none and result is :accepted(taken) {
    taken.plan.project.files.any(file => file.change != :unchanged)
      or taken.plan.left_out.all(file => file.reason is not :outside_root)
  }

  // The same, without trusting the plan's labels: some file isn't the kit's, or all are inside.
  claim if succeeds
      and new.root is none
      and result is :accepted(taken)
      and listing.has_no_path_twice(starter.files) {
    project = taken.plan.project
    project.files.any(file => not starter.has_file(file.path, file.content))
      or listing.checked(new.files).all(file => file.path.starts_with(project.root))
  }

  // Files that are left out never get a folder taken: what it hands in has one of the kit's paths.
  claim if succeeds and new.root is none and result is :accepted(taken) {
    taken.plan.project.files.any(file => starter.names(file.path))
  }

  // Nor is it taken unless it's the only folder on offer.
  claim if succeeds and new.root is none and result is :accepted(taken) {
    roots.find(starter, listing.checked(new.files)) is [only]
      and only.root == taken.plan.project.root
  }

  // Nor if the patterns would ignore it, as they would someone else's package.
  claim if succeeds and new.root is none and result is :accepted(taken) {
    not roots.is_ignored_spec(starter.lookup(), taken.plan.project.root)
  }

  // It's never taken over another folder that ties with it, or that looks like the work.
  claim if succeeds and new.root is none and result is :accepted(taken) {
    (lookup, files) = (starter.lookup(), listing.checked(new.files))
    every root: Text {
      if roots.fits_best_in_listing(lookup, files, root)
          or roots.looks_like_work_in_listing(lookup, files, root) {
        root == taken.plan.project.root
      }
    }
  }

  // If one folder stands out, and the patterns wouldn't ignore it, the student isn't asked.
  claim if succeeds and new.root is none {
    (lookup, files) = (starter.lookup(), listing.checked(new.files))
    every root: Text {
      if roots.stands_out_in_listing(lookup, files, root)
          and not roots.is_ignored_spec(lookup, root) {
        result is :accepted(taken) and taken.plan.project.root == root
      }
    }
  }

  // Nor are they if they name the root.
  claim if succeeds and new.root is some(given) {
    result is :accepted(taken) and taken.plan.project.root == listing.clean_folder(given)
  }

  // The plan is for the whole of the listing that they sent.
  claim if succeeds and result is :accepted(taken) {
    taken.plan == plan.make(starter, listing.checked(new.files), taken.plan.project.root)
  }

  // A question has all that's on offer. If that's one folder, then either the patterns would
  // ignore it, or it has no work and a file outside it.
  claim if succeeds and result is :ask(question) {
    question.choices == roots.find(starter, listing.checked(new.files))
      and if question.choices is [only] {
        roots.is_ignored_spec(starter.lookup(), only.root)
          or (not only.has_work
            and question.listed.any(file => not file.path.starts_with(only.root)))
      }
  }

  // It keeps the whole listing, since any folder in it may be chosen.
  claim if succeeds and result is :ask(question) { question.listed == listing.checked(new.files) }

  listed = listing.checked(new.files) catch e { fail intake.refusal(e) }
  if listed.is_empty() {
    fail error.bad_request("the listing has no files", code: "empty_listing")
  }

  if new.root is some(given) { return :accepted(accept(starter, listed, named_root(given))) }

  choices = roots.find(starter, listed)
  if why_ask(starter, listed, choices) is not none { return :ask(Question { listed, choices }) }

  root = choices[0].root
  proof what_fits_is_handed_in(starter, listed, root)
  :accepted(accept(starter, listed, root))
}

// What the service says about a submission. These are apart from the stored types, so that a field
// that's added to a row isn't sent by accident.
import json { Json }
import server/http
import ./access { Viewer }
import ./intake { Needed }
import ./state { State }
import ./submission { Stage }

pub type PageSize = Int where 1 <= it <= 200

// `from` is the `next` of the page before.
pub data Paging is http.Query { from: Text = "", limit: PageSize = 50 }

pub type Status = choose_root | uploading | handed_in
pub Status is Json

pub fn status_of(stage: Stage) -> Status {
  match stage {
    :choosing_root => :choose_root
    :uploading(_) => :uploading
    :handed_in(_) => :handed_in
  }
}

data Choice { root: Text, matching_files: Int, has_work: Bool }

// Enough for the student to notice a wrong root. It's only counts, since they pay for each byte.
data Summary {
  root: Text,
  added: Int,
  changed: Int,
  unchanged: Int,
  removed: Int,
  missing_required: List<Text>,
}

pub data NextStep is Json {
  id: Text,
  status: Status,
  choices: List<Choice>? = none,
  project: Summary? = none,
  needed: List<Needed> = [],
}

// Says what the student has to do next: choose a root, upload the needed files, or nothing.
pub fn next_step(state: State, viewer: Viewer, id: Str) -> NextStep {
  submission = viewer.open(state.submissions.get(id))
  status = status_of(submission.stage)
  if submission.stage is :choosing_root {
    choices = viewer.open(state.questions.get(id)).choices.map(folder => {
      Choice { root: folder.root, matching_files: folder.fit, has_work: folder.has_work }
    })

    return NextStep { id, status, choices }
  }

  project = viewer.open(state.projects.get(id))
  needed = project.to_send(state.kit_of(submission.assignment))
    .filter(file => state.vault.blob(viewer.student(), file.content) is none)
    .map(file => Needed { path: file.path, size: file.content.size, sha256: file.content.sha256 })

  summary = Summary {
    root: project.root,
    added: project.files.count(file => file.change == :added),
    changed: project.files.count(file => file.change == :changed),
    unchanged: project.files.count(file => file.change == :unchanged),
    removed: project.removed.size,
    missing_required: project.missing_required,
  }

  NextStep { id, status, project: summary, needed }
}

// What the service says about a submission. These are apart from the stored types, so that a field
// that's added to a row isn't sent by accident.
import json { Json }
import server/http
import ./access { opened, Viewer }
import ./deciding { Why }
import ./intake { Needed }
import ./kit { Kit }
import ./listing { Content }
import ./plan { Project }
import ./standing
import ./state { is_recorded, State }
import ./submission { Stage }
import ./vault { Vault }

pub type PageSize = Int where 1 <= it <= 200

// `from` is the `next` of the page before.
pub data Paging is http.Query { from: Text = "", limit: PageSize = 50 }

pub type Status = choose_root | uploading | handed_in
pub Status is Json

pub fn status_of(stage: Stage) -> Status {
  match stage {
    :choosing_root => :choose_root
    :uploading(_) => :uploading
    :handed_in(_) => :handed_in
  }
}

data Choice { root: Text, matching_files: Int, has_work: Bool }

// Enough for the student to notice a wrong root. It's only counts, since they pay for each byte.
pub data Summary {
  root: Text,
  added: Int,
  changed: Int,
  unchanged: Int,
  removed: Int,
  missing_required: List<Text>,
}

pub fn summary_of(project: Project) -> Summary {
  Summary {
    root: project.root,
    added: project.files.count(file => file.change == :added),
    changed: project.files.count(file => file.change == :changed),
    unchanged: project.files.count(file => file.change == :unchanged),
    removed: project.removed.size,
    missing_required: project.missing_required,
  }
}

pub data NextStep is Json {
  id: Text,
  status: Status,
  late: Bool? = none,
  why: Why? = none,
  choices: List<Choice>? = none,
  project: Summary? = none,
  needed: List<Needed> = [],
}

spec fn asks_for(asked: Needed, content: Content) -> Bool {
  asked.sha256 == content.sha256 and asked.size == content.size
}

// Whether these are the project's files that neither the kit nor the student has supplied.
spec fn is_what_is_lacking(
  needed: [Needed],
  stored: Vault,
  student: Str,
  project: Project,
  starter: Kit,
) -> Bool {
  lacking = project.files.filter(file => {
    file.content.size > 0
      and not plan.in_kit(starter, file.content)
      and not stored.has_arrived((student, file.content))
  })

  (every asked in needed {
    lacking.any(file => asks_for(asked, file.content) and asked.path == file.path)
  }) and every file in lacking { needed.any(asked => asks_for(asked, file.content)) }
}

fn needed_for(stored: Vault, student: Str, project: Project, starter: Kit) -> List<Needed> {
  claim is_what_is_lacking(result, stored, student, project, starter)
  claim result.is_empty() == (stored.count_missing(student, project.owed(starter)) == 0)

  var needed = List<Needed>()
  to_send = project.to_send(starter)
  for done, file in to_send {
    invariant every sent in to_send[..done] {
      stored.has_arrived((student, sent.content))
        or needed.any(asked => asks_for(asked, sent.content))
    }

    if stored.blob(student, file.content) is none {
      needed.push(Needed { path: file.path, size: file.content.size, sha256: file.content.sha256 })
    }
  }

  needed
}

// Says what the student has to do next: choose a root, upload the needed files, or nothing.
pub fn next_step(state: State, viewer: Viewer, id: Str) -> NextStep {
  claim if succeeds and result.status != :choose_root {
    opened(state.submissions.row(id)) is some(attempt)
      and opened(state.projects.row(id)) is some(planned)
      and state.kits.row(attempt.assignment) is some(starter)
      and is_what_is_lacking(result.needed, state.vault, viewer.student(), planned, starter)
  }

  // It never says "handed in" while a file is lacking, nor "uploading" with nothing to upload.
  claim if succeeds and state.is_valid() {
    (result.status == :uploading) == (result.needed.size > 0)
  }

  submission = viewer.open(state.submissions.get(id))
  status = status_of(submission.stage)
  starter = state.kit_of(submission.assignment)

  if submission.stage is :choosing_root {
    question = viewer.open(state.questions.get(id))
    choices = question.choices.map(folder => {
      Choice { root: folder.root, matching_files: folder.fit, has_work: folder.has_work }
    })

    // A kit never changes, so the reason needn't be stored with the question.
    why = deciding.why_ask(starter, question.listed, question.choices)
    return NextStep { id, status, why, choices }
  }

  project = viewer.open(state.projects.get(id))
  needed = needed_for(state.vault, viewer.student(), project, starter)
  late = standing.is_late(state, viewer, submission)
  NextStep { id, status, late, project: summary_of(project), needed }
}

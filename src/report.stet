// Tells a mentor what became of each file, and why.
import json { Json }
import ./kit { Change }
import ./plan { Included, LeftOut, Plan }

pub data Line { path: Text, size: Size, why: Text }

// The paths in `left_out` are as the student listed them, and the rest are below the root.
pub data Report is Json {
  root: Text,
  added: List<Line>,
  changed: List<Line>,
  unchanged: List<Line>,
  removed: List<Line>,
  left_out: List<Line>,
  missing_required: List<Text>,
}

spec fn shows_just(lines: [Line], files: [Included], change: Change) -> Bool {
  lines.map(line => (line.path, line.size))
    == files.filter(file => file.change == change).map(file => (file.path, file.content.size))
}

pub fn of(made: Plan) -> Report {
  // Each of the plan's files is shown once, under its own heading, with its path and its size.
  claim shows_just(result.added, made.project.files, :added)
  claim shows_just(result.changed, made.project.files, :changed)
  claim shows_just(result.unchanged, made.project.files, :unchanged)
  claim result.removed.map(line => (line.path, line.size))
    == made.project.removed.map(file => (file.path, file.size))
  claim result.left_out.map(line => (line.path, line.size))
    == made.left_out.map(file => (file.path, file.size))
  claim result.root == made.project.root
    and result.missing_required == made.project.missing_required

  project = made.project
  Report {
    root: project.root,
    added: lines_for(project.files, :added),
    changed: lines_for(project.files, :changed),
    unchanged: lines_for(project.files, :unchanged),
    removed: project.removed.map(file => {
      Line { path: file.path, size: file.size, why: "in the starter kit, but not in the project" }
    }),
    left_out: made.left_out.map(file => Line {
      path: file.path,
      size: file.size,
      why: why_left_out(file),
    }),
    missing_required: project.missing_required,
  }
}

fn lines_for(files: [Included], change: Change) -> List<Line> {
  files
    .filter(file => file.change == change)
    .map(file => Line { path: file.path, size: file.content.size, why: why_included(file) })
}

fn why_included(file: Included) -> Text {
  why = match file.change {
    :added => "not in the starter kit"
    :changed => "differs from the starter kit's"
    :unchanged => "the same as the starter kit's"
  }

  pattern = file.despite else return why
  "{why}, and required, so kept despite the pattern {pattern}"
}

fn why_left_out(file: LeftOut) -> Text {
  match file.reason {
    :outside_root => "outside the project's root"
    :ignored(pattern) => "ignored by the pattern {pattern}"
  }
}

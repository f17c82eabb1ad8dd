// The stored data, and the rules that every change to it has to pass. What's large is on disk.
part debts

import error
import server/private_rows { Private }
import server/saved_state { Tx }
import server/store
import ./deadline { Deadline, Extension }
import ./kit { Kit }
import ./listing { Content }
import ./plan { LeftOut, Project }
import ./roles { Role }
import ./room
import ./submission { Question, Submission }
import ./vault { Vault }
import ./access { opened }

pub type Title = Text where 1 <= it.char_count() <= 200
pub type AttemptLimit = Int where 1 <= it <= 100

// `missing` counts the starter's contents that have yet to be uploaded.
pub data Assignment {
  title: Title,
  missing: Size,
  deadline: Deadline? = none,
  keep_attempts: AttemptLimit? = none,
}

pub fn Assignment.is_open(self) -> Bool { @missing == 0 }

pub data SubmissionIndexes { student: store.Index<Text>, assignment: store.Index<Text> }

pub SubmissionIndexes is store.Indexes<Text, Private<Submission>> {
  fn add_keys(edit self, _id: Text, stored: Private<Submission>) {
    @student.add(stored.owner)
    @assignment.add(stored.read_for_index(@assignment).assignment)
  }
}

pub type State {
  pub assignments: store.Table<Text, Assignment> = store.Table(),
  pub kits: store.Table<Text, Kit, store.OnDisk> = store.Table(),  // by assignment
  pub vault: Vault = Vault(),

  // By assignment and member. Each belongs to its member, though a teacher writes it.
  pub extensions: store.Table<(Text, Text), Private<Extension>> = store.Table(),

  // These are by submission, and belong to its student. It has a question until its root is known,
  // and from then on a project and a list of what was left out.
  pub submissions: store.Table<Text, Private<Submission>, store.InMemory, SubmissionIndexes> =
    store.Table(),
  pub questions: store.Table<Text, Private<Question>, store.OnDisk> = store.Table(),
  pub projects: store.Table<Text, Private<Project>, store.OnDisk> = store.Table(),
  pub left_out: store.Table<Text, Private<List<LeftOut>>, store.OnDisk> = store.Table(),
}

pub State is store.Tables

pub const database = saved_state.Database<State>.new()

pub fn State.kit_of(self, assignment_id: Str) -> Kit {
  @kits.get(assignment_id) else panic("an assignment has a kit")
}

pub fn State.open_kit(self, assignment_id: Str) -> Kit {
  if not error.found(@assignments.get(assignment_id)).is_open() {
    fail error.conflict("the starter kit hasn't all been uploaded", code: "not_open")
  }

  @kit_of(assignment_id)
}

// The vault tells its users apart by their ids alone, so no assignment may have a submission's.
pub fn State.unused_id(self, edit tx: Tx) -> Text {
  id = tx.new_id()
  if @assignments.has(id) or @submissions.has(id) { panic("a new id isn't in use") }
  id
}

fn is_own<T>(old_row: Private<T>?, new_row: Private<T>?, user_id: Str) -> Bool {
  (old_row is none or old_row?.owner == user_id) and (new_row is none or new_row?.owner == user_id)
}

// What an earlier version accepted stays as it is, so this is only about new rows.
spec fn adds_only_safe_paths(before: State, after: State) -> Bool {
  every id: Text {
    (if before.kits.row(id) is none and after.kits.row(id) is some(starter) {
      starter.unpacks_safely()
    })
      and if before.projects.row(id) is none and opened(after.projects.row(id)) is some(project) {
        project.unpacks_safely()
      }
  }
}

// Whether every assignment's deadline and every extension is as it was.
spec fn changes_no_deadline(before: State, after: State) -> Bool {
  (every id: Text {
    after.assignments.row(id)?.deadline == before.assignments.row(id)?.deadline
  }) and identical(after.extensions, before.extensions)
}

// Whether the times of every submission are as they were, with all that its zip and its report
// list, and none has come or gone.
spec fn changes_no_submission(before: State, after: State) -> Bool {
  identical(after.submissions, before.submissions)
    and identical(after.projects, before.projects)
    and identical(after.left_out, before.left_out)
}

// Whether this one submission is neither withdrawn nor edited.
pub spec fn State.keeps_submission(self, before: State, id: Str) -> Bool {
  identical(@submissions.row(id), before.submissions.row(id))
    and identical(@questions.row(id), before.questions.row(id))
    and identical(@projects.row(id), before.projects.row(id))
    and identical(@left_out.row(id), before.left_out.row(id))
}

// Whether projects and stored contents have only gone, with none added and the rest as they were.
// This is a step of a proof: it lets several withdrawals in a row meet the rules on stored bytes
// and safe paths.
pub spec fn State.only_withdraws_from(self, before: State) -> Bool {
  @vault.loses_nothing_of(before.vault)
    and @vault.adds_nothing_to(before.vault)
    and every id: Text {
      @projects.row(id) is none or identical(@projects.row(id), before.projects.row(id))
    }
}

spec fn adds_a_submission(before: State, after: State) -> Bool {
  any id: Text {
    before.submissions.row(id) is none and after.submissions.row(id) is not none
  }
}

pub State is saved_state.Stored {
  keeps_members = true

  fn rules(before: State, after: State, edit tx: Tx) {
    // A new table won't compile until it's listed here.
    State { assignments, kits, vault: _, extensions, submissions, questions, projects, left_out } =
      after

    is_teacher = tx.role >= Role.teacher.rank
    by_teacher = assignments.all_changes(before.assignments, (_, _, _) => is_teacher)
      and extensions.all_changes(before.extensions, (_, _, _) => is_teacher)
    tx.guard_rule("only a teacher changes an assignment or an extension", by_teacher)

    // A submission takes its unchanged files from the kit, and was compared with it.
    kept_kits =
      tx.keeps_rule("a starter kit never changes", kits.all_old_rows(before.kits, _ => false))
    proved require kept_kits

    user = tx.user_id
    own_work = submissions.all_changes(before.submissions, (_, was, now) => is_own(was, now, user))
      and questions.all_changes(before.questions, (_, was, now) => is_own(was, now, user))
      and projects.all_changes(before.projects, (_, was, now) => is_own(was, now, user))
      and left_out.all_changes(before.left_out, (_, was, now) => is_own(was, now, user))
    tx.guard_rule("only its student changes a submission", own_work)

    is_final = projects.all_changes(before.projects, (_, was, now) => was is none or now is none)
      and left_out.all_changes(before.left_out, (_, was, now) => was is none or now is none)
    kept_is_final = tx.keeps_rule("a submission's files are never edited", is_final)
    proved require kept_is_final

    stays_handed_in = submissions.all_changes(before.submissions, (_, was, now) => {
      row = was else return true
      now is none or row.read(private_rows.read_as(row.owner))?.stage is not some(:handed_in(_))
    })

    kept_stays_handed_in =
      tx.keeps_rule("a submission that's handed in is never edited", stays_handed_in)
    proved require kept_stays_handed_in

    if not tx.skips_proof {
      proved require if before.is_valid() { after.is_valid() }
      proved require after.vault.loses_nothing_of(before.vault)
      proved require adds_only_safe_paths(before, after)

      // Changing a deadline never changes a submission.
      proved require changes_no_deadline(before, after) or changes_no_submission(before, after)

      // A listing never costs anyone the attempt that counted when it was sent.
      proved require if adds_a_submission(before, after) {
        room.keeps_attempts_that_count(before, after, but_for: none)
      }

      // A listing never costs anyone an attempt that could still finish on time in their grace.
      proved require if adds_a_submission(before, after) {
        room.keeps_attempts_in_grace(before, after, tx.now)
      }
    }
  }
}

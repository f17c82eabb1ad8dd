// The stored data, and the rules that every change to it has to pass.
import server/saved_state { Tx }
import server/store
import ./roles { Role }

pub type Title = Text where 1 <= it.char_count() <= 200

pub data Assignment { title: Title }

pub type State { pub assignments: store.Table<Text, Assignment> = store.Table() }
pub State is store.Tables

pub const database = saved_state.Database<State>.new()

pub State is saved_state.Stored {
  keeps_members = true

  fn rules(before: State, after: State, edit tx: Tx) {
    // A new table won't compile until it's listed here.
    State { assignments } = after

    is_teacher = tx.role >= Role.teacher.rank
    by_teacher = assignments.all_changes(before.assignments, (_, _, _) => is_teacher)
    tx.guard_rule("only a teacher changes an assignment", by_teacher)
  }
}

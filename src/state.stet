// The stored data, and the rules that every change to it has to pass. What's large is on disk.
import server/saved_state { Tx }
import server/store
import ./kit { Kit }
import ./roles { Role }
import ./vault { Vault }

pub type Title = Text where 1 <= it.char_count() <= 200

// `missing` counts the starter's contents that have yet to be uploaded.
pub data Assignment { title: Title, missing: Size }

pub fn Assignment.is_open(self) -> Bool { @missing == 0 }

pub type State {
  pub assignments: store.Table<Text, Assignment> = store.Table(),
  pub kits: store.Table<Text, Kit, store.OnDisk> = store.Table(),  // by assignment
  pub vault: Vault = Vault(),
}

pub State is store.Tables

pub const database = saved_state.Database<State>.new()

pub fn State.kit_of(self, assignment_id: Str) -> Kit {
  @kits.get(assignment_id) else panic("an assignment has a kit")
}

pub State is saved_state.Stored {
  keeps_members = true

  fn rules(before: State, after: State, edit tx: Tx) {
    // A new table won't compile until it's listed here.
    State { assignments, kits, vault: _ } = after

    is_teacher = tx.role >= Role.teacher.rank
    by_teacher = assignments.all_changes(before.assignments, (_, _, _) => is_teacher)
    tx.guard_rule("only a teacher changes an assignment", by_teacher)

    // A submission takes its unchanged files from the kit, and was compared with it.
    tx.guard_rule("a starter kit never changes", kits.all_old_rows(before.kits, _ => false))
  }
}

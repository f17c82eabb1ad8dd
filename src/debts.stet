// Ties each count of missing files to the vault. `State.rules` has every change keep `is_valid`.
part of state

// What a submission or an assignment has to be sent, and how much of that it counts as missing.
pub spec data Debt { holder: Text, contents: List<Content>, missing: Int }

pub spec fn State.debt(self, id: Str) -> Debt? {
  if @assignments.row(id) is some(assignment) and @kits.row(id) is some(starter) {
    return Debt { holder: id, contents: starter.owed(), missing: assignment.missing }
  }

  stored = @submissions.row(id) else return none
  attempt = opened(some(stored)) else return none
  project = opened(@projects.row(id)) else return none
  starter = @kits.row(attempt.assignment) else return none
  Debt { holder: stored.owner, contents: project.owed(starter), missing: attempt.stage.missing() }
}

pub spec fn State.has_its_rows(self, id: Str) -> Bool {
  (@assignments.row(id) is none) == (@kits.row(id) is none)
    and (if @kits.row(id) is some(starter) { listing.has_no_path_twice(starter.files) })
    and (@projects.row(id) is none) == (@left_out.row(id) is none)
    and if opened(@submissions.row(id)) is some(attempt) {
      @assignments.row(id) is none
        and @assignments.row(attempt.assignment)?.missing == 0
        and (attempt.stage is :choosing_root) == (@projects.row(id) is none)
    } else {
      @projects.row(id) is none
    }
}

// The vault keeps a place for just what's owed, and the count is of the places that are empty.
pub spec fn is_recorded(stored: Vault, id: Str, debt: Debt?) -> Bool {
  (every key: vault.Key {
    stored.is_used_by(key, id)
      == (debt is some(owing) and key.0 == owing.holder and owing.contents.has(key.1))
  })
    and if debt is some(owing) {
      owing.missing == stored.count_missing(owing.holder, owing.contents)
    }
}

pub spec fn State.is_valid(self) -> Bool {
  @vault.has_no_user_twice()
    and every id: Text { @has_its_rows(id) and is_recorded(@vault, id, @debt(id)) }
}

pub proof fn new_state_is_valid() { claim State {}.is_valid() and State {}.vault.is_whole() }

// Whether the assignment's kit or the student has supplied this content.
pub spec fn State.is_stored(self, assignment: Str, student: Str, content: Content) -> Bool {
  content.size == 0
    or @vault.has_arrived((assignment, content))
    or @vault.has_arrived((student, content))
}

pub proof fn what_is_handed_in_is_stored(saved: State, id: Text) {
  require saved.is_valid()
  claim if saved.submissions.row(id) is some(row)
      and opened(some(row)) is some(attempt)
      and attempt.stage is :handed_in(_) {
    opened(saved.projects.row(id)) is some(project) and every file in project.files {
      saved.is_stored(attempt.assignment, row.owner, file.content)
    }
  }

  if opened(saved.submissions.row(id)) is some(attempt) {
    an_open_kit_is_stored(saved, attempt.assignment)
  }
}

pub proof fn an_open_kit_is_stored(saved: State, id: Text) {
  require saved.is_valid()
  claim if saved.assignments.row(id) is some(assignment) and assignment.is_open() {
    saved.kits.row(id) is some(starter) and every file in starter.files {
      file.size == 0 or saved.vault.has_arrived((id, file.content()))
    }
  }
}

pub spec fn is_one_closer(was: Private<Submission>?, now: Private<Submission>?) -> Bool {
  was?.owner == now?.owner
    and opened(was) is some(earlier)
    and opened(now) is some(later)
    and later.assignment == earlier.assignment
    and later.stage is not :choosing_root
    and later.stage.missing() == earlier.stage.missing() - 1
}

pub spec fn State.differs_only_for(self, before: State, id: Str) -> Bool {
  every other: Text {
    if other != id {
      identical(@debt(other), before.debt(other))
        and @has_its_rows(other) == before.has_its_rows(other)
    }
  }
}

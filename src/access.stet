// Who may see a student's work. Handlers look inside its rows only through a Viewer.
import error
import server/http { SignedIn }
import server/private_rows { Private, Reader }
import server/saved_state { Tx }
import ./roles { Role }
import ./state { State }

// The right to read one student's rows.
pub check Viewer { reader: Reader }

pub fn sees_everyone(caller: SignedIn<Text>) -> Bool { caller.role >= Role.mentor.rank }

// A student's rows are for them and for the mentors. Others get 404, as if there were none.
pub fn viewer_of(caller: SignedIn<Text>, student: Str) -> Viewer {
  claim if succeeds {
    result.reader.owner == caller.id or caller.role >= Role.mentor.rank
  }

  if student != caller.id and not sees_everyone(caller) { fail error.not_found() }
  Viewer { reader: private_rows.read_as(student) }
}

pub fn viewer_for(state: State, caller: SignedIn<Text>, submission_id: Str) -> Viewer {
  claim if succeeds {
    result.reader.owner == caller.id or caller.role >= Role.mentor.rank
  }

  viewer_of(caller, error.found(state.submissions.get(submission_id)).owner)
}

// Only its student changes a submission, so a change sees only the rows of whoever makes it.
pub fn writer_for(tx: Tx) -> Viewer {
  claim result.reader.owner == tx.user_id

  Viewer { reader: private_rows.read_as(tx.user_id) }
}

pub fn Viewer.student(self) -> Str { @reader.owner }

// What a private row holds, whoever owns it, or none if there's no row. Claims use this to speak of
// any student's rows. It's never run, so it gives nobody a way past `Viewer.open`.
pub spec fn opened<T: Copy + Owned>(stored: Private<T>?) -> T? {
  row = stored else return none
  row.read(private_rows.read_as(row.owner))
}

// Fails with 404 if there's no such row, or it's another student's.
pub fn Viewer.open<T: Copy + Owned>(self, stored: Private<T>?) -> T {
  claim if succeeds {
    stored?.owner == @reader.owner and identical(opened(stored), some(result))
  }

  row = stored else fail error.not_found()
  row.read(@reader) else fail error.not_found()
}

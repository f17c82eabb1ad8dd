// Each student's writes are handled one at a time. The store saves everyone's changes in one line,
// so otherwise a student who sent many long ones at once would hold up the whole class.
import error
import server/http { Response }
import server/slots

// This leaves a request 10 s of its 30 to do its work.
const max_wait = 20s

// A request's body has all arrived before its handler runs, so a slow phone doesn't hold the turn.
pub inline fn in_turn(student: Str, handle: fn() -> Response fails error.Error) -> Response {
  slots.run_when_free("turn of {student}", () => 1, max_wait, () => handle()) else {
    busy = error.new(429, "your earlier requests are still being handled", code: "busy")
    fail error.with_retry_after(busy, 5s)
  }
}

// Writes that are safe to repeat. The library stores the reply to a write that has an idempotency
// key, and sends it again. A reply about an upload's progress goes out of date, and no quota counts
// it, so these have it store nothing but an id.
import json { Json }
import server/http { Request, Response, SignedIn }
import server/rules
import server/saved_state { Edit }
import ./state { database, State }

pub const max_stored_reply_bytes = 256

data Receipt is Json { id: Text }

// Saves something new, and returns its id. A repeat saves nothing, and gets the same id.
pub inline fn create(request: Request, caller: SignedIn<Text>, save: Edit<State, Text>) -> Text {
  stored = database.write(request, caller, (state, tx) => {
    http.json_of(201, Receipt { id: save(edit state, edit tx) })
  })

  body = stored.bytes() else panic("a JSON reply has a body")
  json.try_decode<Receipt>(body.utf8_lossy())?.id else panic("a stored reply has an id")
}

// Makes a change that does nothing the second time, and so needs no key.
pub inline fn put(
  request: Request,
  caller: SignedIn<Text>,
  change: Edit<State, Response>,
) -> Response {
  database.write(request, rules.caller(caller).ignore_idempotency_key(), change)
}

// A drop box for homework. NOTES.md lists the rules that must always hold, and README.md says what
// checks each of them.

import cores
import settings
import system
import server/auth
import server/compression
import server/config
import server/http
import server/members
import server/private_rows
import server/saved_state
import server/saved_state_disk
import server/slots
import ./access
import ./accounts
import ./assignments
import ./downloads
import ./handing_in
import ./intake
import ./plan
import ./register
import ./reviewing
import ./roles { Role }
import ./room
import ./roots
import ./saving
import ./scheduling
import ./state { database }
import ./vault
import ./withdrawing
import ./writes

// A submission or an extension is only read for its student or a mentor. That takes this claim and
// those in access.stet. The rules read every student's stage, but show it to nobody.
claim never uses private_rows.read_as except [
  access.viewer_of,
  access.writer_for,
  state.State.rules,
]

// A short request can ask for seconds of this work, so only so much of it may run at once.
claim before roots.find inside slots.run_when_free { true }
claim before plan.make inside slots.run_when_free { true }
claim before saving.begin inside slots.run_when_free { true }
claim before saving.save_plan inside slots.run_when_free { true }
claim before saving.receive inside slots.run_when_free { true }
claim before vault.Vault.release inside slots.run_when_free { true }

// Room is only made by the change that saves a new listing, and for that listing.
claim before room.make_room(_, _, listed_at, new_id) inside slots.run_when_free {
  any saving.begin(_, _, assignment, _) returned id { assignment == listed_at and id == new_id }
}

claim never uses withdrawing.remove except [room.make_room, withdrawing.withdraw]

fn add_routes(edit router: http.Router<Text>) {
  accounts.add_routes(edit router)
  assignments.add_routes(edit router)
  scheduling.add_routes(edit router)
  handing_in.add_routes(edit router)
  withdrawing.add_routes(edit router)
  downloads.add_routes(edit router)
  reviewing.add_routes(edit router)
  register.add_routes(edit router)
  router.health("/healthz", () => true)
}

fn sign_in(request: http.SignInRequest) -> auth.SignIn<Text> {
  members.identify_caller(request, database.members())
}

fn main() {
  system.private_file_modes()  // so that this machine's other users can't read what it saves
  host = settings.host("HOST") else "127.0.0.1"
  port = settings.port("PORT") else 8080

  http_config = http.Config {
    max_body: 65_536,
    max_kept_response: writes.max_stored_reply_bytes,
    staff_role: Role.mentor.rank,
    logged_params: ["id"],
  }

  // Check the settings first, since opening the data may upgrade it, and that can't be undone.
  http_config.validate(host)
  with saved_state.Store = saved_state_disk.open(database) {
    members.add_admin_from_env("TEACHER_NAME", "TEACHER_PASSWORD", database, Role.teacher.rank)
    cores.each(config.core_count(port), _ => {
      http.serve(
        host,
        port,
        http_config,
        sign_in,
        intake.error_reply,
        add_routes,
        store: database.upkeep(),
        order: compression.Gzipped(),
      )
    })
  }
}

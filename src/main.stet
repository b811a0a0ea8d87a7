// A service that finds shared passages in coursework, and takes each case through screening, the
// student's reply, a panel and an appeal. NOTES.md lists the rules that must always hold.

import cores
import settings
import system
import server/auth
import server/config
import server/http
import server/members
import server/private_rows
import server/saved_state
import ./access
import ./accounts
import ./assignments
import ./cases
import ./courses
import ./earlier
import ./materials
import ./privacy
import ./scan_input
import ./scans
import ./state { admin_role, database }
import ./submissions
import ./teams
import ./turns

// A course's rows can only be read for someone who has a seat in it, for a scan or its sources,
// or to check a change.
claim never uses private_rows.read_as except [
  access.viewer_for,
  access.writer_for,
  access.scope_of,
  state.State.rules,
]

// A scan or a fair scan may take gigabytes, so none runs without waiting for its turn.
claim before scan_input.read_work(_, _, _, _) inside turns.in_turn { true }

fn add_routes(edit router: http.Router<Text>) {
  accounts.add_routes(edit router)
  courses.add_routes(edit router)
  assignments.add_routes(edit router)
  teams.add_routes(edit router)
  submissions.add_routes(edit router)
  materials.add_routes(edit router)
  earlier.add_routes(edit router)
  scans.add_routes(edit router)
  cases.add_routes(edit router)
  router.health("/healthz", () => true)
}

fn sign_in(request: http.SignInRequest) -> auth.SignIn<Text> {
  members.identify_caller(request, database.members())
}

fn main() {
  system.private_file_modes()  // so that this machine's other users can't read what it saves
  host = settings.host("HOST") else "127.0.0.1"
  port = settings.port("PORT") else 8080

  // This is enough for a document whose every byte is escaped.
  http_config = http.Config { max_body: 1 << 20, staff_role: admin_role }

  // Check the settings first, since opening the data may upgrade it, and that can't be undone.
  http_config.validate(host)

  // Late material or a late team revises the cases of up to five assignments in one change. That's
  // their evidence and aliases alone, which is under 100 MB for each assignment.
  with saved_state.Store = database.open(saved_state.Options { max_change_bytes: 512 << 20 }) {
    members.add_admin_from_env("ADMIN_NAME", "ADMIN_PASSWORD", database, admin_role)
    cores.each(config.core_count(port), _ => {
      http.serve(
        host,
        port,
        http_config,
        sign_in,
        http.coded_errors,
        add_routes,
        store: database.upkeep(),
      )
    })
  }
}

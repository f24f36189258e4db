// Mine Production Measures: a service where a mine defines its shift figures and how each combines.
// routes/ has the HTTP routes, and state.stet has the stored data. NOTES.md lists the rules that
// must always hold, and README.md says what checks each.

import cores
import settings
import system
import server/auth
import server/config
import server/http
import server/members
import server/saved_state
import ./conflicts
import ./routes/calendars
import ./routes/groupings
import ./routes/measures
import ./routes/people
import ./routes/shifts
import ./routes/sites
import ./routes/tables
import ./state { admin_role, database }

fn add_routes(edit router: http.Router<Text>) {
  people.add_routes(edit router)

  // A definition may name every site, and a list or a report may come to tens of megabytes.
  router.with(http.Options { max_body: 262_144, memory: 2 << 30, cpu: 3s }, group => {
    sites.add_routes(edit group)
    measures.add_routes(edit group)
    shifts.add_routes(edit group)
    groupings.add_routes(edit group)
    calendars.add_routes(edit group)
    tables.add_routes(edit group)
  })

  router.health("/healthz", () => true)
}

fn sign_in(request: http.SignInRequest) -> auth.SignIn<Text> {
  members.identify_caller(request, database.members())
}

// The role for whoever ADMIN_NAME names. An admin can only shut out people with a lower role, so a
// new one outranks all the others. A name that's in use adds nobody, and the library warns unless
// it's a working member's who has at least this role, so there any admin's has to be enough.
fn named_admin_role() -> Int {
  people = database.members()
  if settings.text("ADMIN_NAME") is some(name) and people.by_name(name) is not none {
    return admin_role
  }

  highest = people.list().items.map(member => member.role).max() else return admin_role
  highest + 1
}

pub fn main() {
  system.private_file_modes()  // so that this machine's other users can't read what it saves
  host = settings.host("HOST") else "127.0.0.1"
  port = settings.port("PORT") else 8080
  http_config = http.Config {
    max_body: 65_536,
    staff_role: admin_role,
    logged_params: ["id", "name", "site", "day", "number"],
    accepts_quoted_numbers: true,  // Figures are sent as text, so they may come back that way.
  }

  // Check the settings first, since opening the data may upgrade it, and that can't be undone.
  http_config.validate(host)
  with saved_state.Store = database.open() {
    members.add_admin_from_env("ADMIN_NAME", "ADMIN_PASSWORD", database, named_admin_role())
    cores.each(config.core_count(port), _ => {
      http.serve(
        host,
        port,
        http_config,
        sign_in,
        conflicts.error_reply,
        add_routes,
        store: database.upkeep(),
      )
    })
  }
}

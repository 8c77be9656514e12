// A service where a synagogue's members post study notes, and each gets a weekly page of the notes
// on their groups' readings. NOTES.md lists the rules that must always hold.

import cores
import settings
import system
import tzdata
import zone
import server/auth
import server/config
import server/http
import server/members
import server/private_rows
import server/saved_state
import ./access
import ./accounts
import ./books
import ./groups
import ./links
import ./notes
import ./notices
import ./page
import ./privacy
import ./schedule
import ./state { database, rabbi_role }
import ./writing

// Apart from the store's own rules, nothing can look inside a note except through
// `access.read_note`, whose claim says who may. That doesn't hide ids, counts or indexes.
// `read_stub` is the same for a stub. `remove_note` opens a note to make one, and returns nothing.
claim never uses private_rows.read_as except [
  access.read_note,
  access.read_stub,
  state.State.rules,
  state.State.remove_note,
]

// Every route opens notes on behalf of the caller that the library signed in for that request, or
// of the user that its change is made for.
claim before access.read_note(_, viewer, _) inside http.run_route {
  (any access.viewer_for(caller) returned _ { caller.id == viewer.id })
    or any access.writer_for(_) returned writer { writer.id == viewer.id }
}

claim before access.read_stub(_, viewer, _) inside http.run_route {
  (any access.viewer_for(caller) returned _ { caller.id == viewer.id })
    or any access.writer_for(_) returned writer { writer.id == viewer.id }
}

fn add_routes(edit router: http.Router<Text>) {
  accounts.add_routes(edit router)
  books.add_routes(edit router)
  links.add_routes(edit router)
  groups.add_routes(edit router)
  schedule.add_routes(edit router)
  notes.add_routes(edit router)
  writing.add_routes(edit router)
  page.add_routes(edit router)
  notices.add_routes(edit router)
  router.health("/healthz", () => true)
}

fn sign_in(request: http.SignInRequest) -> auth.SignIn<Text> {
  members.identify_caller(request, database.members())
}

fn main() {
  system.private_file_modes()  // so that this machine's other users can't read what it saves
  host = settings.host("HOST") else "127.0.0.1"
  port = settings.port("PORT") else 8080
  time_zone = settings.parsed(
    "TIME_ZONE",
    name => tzdata.load(name),
    "a name such as America/New_York",
  ) else zone.Zone.new_utc()
  http_config = http.Config { max_body: 262_144, staff_role: rabbi_role }

  // Check the settings first, since opening the data may upgrade it, and that can't be undone.
  http_config.validate(host)
  with saved_state.Store = database.open(), settings.Given = settings.give(time_zone) {
    members.add_admin_from_env("RABBI_NAME", "RABBI_PASSWORD", database, role: rabbi_role)
    cores.each(config.core_count(port), _ => {
      http.serve(
        host,
        port,
        http_config,
        sign_in,
        http.coded_errors,
        add_routes,
        store: database.upkeep(),
      )
    })
  }
}

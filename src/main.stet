// Builds the current set of construction drawings from partial issues, and tells each crew which of
// its paper is obsolete. NOTES.md lists the rules that must always hold.

import cores
import settings
import system
import server/attachments
import server/auth
import server/config
import server/http
import server/members
import server/saved_state
import ./access { Role }
import ./accounts
import ./areas
import ./crews
import ./deliveries
import ./downloads
import ./handover
import ./history
import ./reports
import ./state { database }
import ./uploads

// A file leaves only by a download that's on a crew's record, or by the supervisors' own route.
claim never uses attachments.send except [downloads.download, history.download]

const file_quota = attachments.Options { max_bytes_per_owner: 1 << 40 }

fn add_routes(edit router: http.Router<Text>) {
  accounts.add_routes(edit router)
  areas.add_routes(edit router)
  uploads.add_routes(edit router)
  deliveries.add_routes(edit router)
  history.add_routes(edit router)
  crews.add_routes(edit router)
  downloads.add_routes(edit router)
  handover.add_routes(edit router)
  reports.add_routes(edit router)
  router.health("/healthz", () => true)
}

fn sign_in(request: http.SignInRequest) -> auth.SignIn<Text> {
  members.identify_caller(request, database.members())
}

fn main() {
  system.private_file_modes()  // so that this machine's other users can't read what it saves
  host = settings.host("HOST") else "127.0.0.1"
  port = settings.port("PORT") else 8080
  http_config = http.Config {
    max_body: 65_536,
    staff_role: Role.office.rank,
    logged_params: ["area", "crew", "id", "name", "number"],
  }

  // Check the settings first, since opening the data may upgrade it, and that can't be undone.
  http_config.validate(host)
  with saved_state.Store = database.open(saved_state.Options { files: file_quota }) {
    members.add_admin_from_env("ADMIN_NAME", "ADMIN_PASSWORD", database, role: Role.admin.rank)
    cores.each(config.core_count(port), _ => {
      http.serve(
        host,
        port,
        http_config,
        sign_in,
        http.coded_errors,
        add_routes,
        store: database.upkeep(),
      )
    })
  }
}

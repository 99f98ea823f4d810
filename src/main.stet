// Decides which agreement covered each contribution, and signs off releases whose work is cleared.
// Any number of copies can share the database. NOTES.md has the rules that comments cite by number.
//
// - routes/ answers requests, with a module for each kind of record.
// - access.stet says who may reach which rows, and database.stet has the tables.
// - loading.stet reads all that a decision is made from, within the limits of long_reads.stet.
// - decisions/ decides, and uses no port. It goes from the `records` to a project's `report`
//   through ownership, standing, authors and verdicts, in that order.
// - scenes/ tests the whole server, with a file for each subject.
//
// A release goes through these stages:
// 1. routes/releases keeps its draft, and has the draft follow a rebase.
// 2. decisions/release_report reports on it.
// 3. decisions/clearance makes its evidence if it's all cleared, and routes/sign_offs saves that.
// 4. decisions/shipments finds the work that its references stand for from then on, and
//    decisions/affected says whether any of that is no longer cleared.
// routes/reports sends the reports and the affected releases.

import cores
import error
import json
import keys
import settings
import system
import server/config
import server/db { Db, Tx }
import server/http
import ./access { Role }
import ./database
import ./decisions/ended_approval_proofs
import ./routes/accounts
import ./routes/agreements
import ./routes/approvals
import ./routes/companies
import ./routes/contributions
import ./routes/people
import ./routes/projects
import ./routes/releases
import ./routes/reports
import ./routes/sign_offs

fn add_routes(edit router: http.Router<Text>) {
  accounts.add_routes(edit router)
  companies.add_routes(edit router)
  people.add_routes(edit router)
  projects.add_routes(edit router)
  agreements.add_routes(edit router)
  approvals.add_routes(edit router)
  contributions.add_routes(edit router)
  releases.add_routes(edit router)
  reports.add_routes(edit router)
  sign_offs.add_routes(edit router)
  router.health("/healthz", () => true)
}

// An error's own message is logged, so it can't quote a record. One that has to comes with a
// sentence for the caller, which is sent in its place.
fn error_reply(request: http.Request, failure: error.Error) -> http.Response {
  (sentence, values) = failure.sentence() else return http.json_errors(request, failure)
  var message = sentence
  for (name, value) in values { message = message.replace("\{{name}}", value) }
  http.json(failure.status, json.object().put("error", message).put("code", failure.code).finish())
}

// HOSTS lists the names that the server answers to, and DATABASE_URL names the database.
fn main() {
  system.private_file_modes()  // so that this machine's other users can't read what it saves
  host = settings.host("HOST") else "127.0.0.1"
  port = settings.port("PORT") else 8080
  admin_token = Keys.get("ADMIN_TOKEN") else fail config.invalid("ADMIN_TOKEN", "it isn't set")
  if not keys.has_min_size(admin_token, 16) {
    fail config.invalid("ADMIN_TOKEN", "it's under 16 bytes, so it could be guessed")
  }

  http_config = http.Config { max_body: 65_536, staff_role: Int(Role.admin) }

  // Check the settings first, since a migration can't be undone.
  http_config.validate(host)

  // Transactions behave as if they ran one at a time, across all copies of the server. So what a
  // handler has checked is still true when it commits.
  var opened = db.open_from_settings(db.all_serializable())
  opened.migrate<database.Migrations>()

  // Up to four cores serve requests. They share what's created above, and the database's
  // connections. Each has its own copy of anything that's created inside this call.
  cores.each(config.core_count(port), _ => {
    with Db = opened {
      http.serve(
        host,
        port,
        http_config,
        request => access.sign_in(request, admin_token),
        error_reply,
        add_routes,
      )
    }
  })
}

// A service in which grants offices rearrange joint research proposals. Any number of copies can
// share the database. NOTES.md lists the rules that must always hold.

import cores
import keys
import settings
import system
import server/config
import server/db { Db, Tx }
import server/http
import server/kept_replies
import ./access { Bearer, Role }
import ./allowance { Allowance, largest_kept_reply }
import ./database
import ./dossier { Dossier }
import ./requests
import ./routes/changes
import ./routes/offices
import ./routes/proposals
import ./row_mapping
import ./storage

// Only these write to the database, so no route can get around the lock or the deadline.
claim never uses Db.write except [
  storage.add,
  storage.update,
  storage.remove,
  offices.add_office,
  offices.replace_token,
]

// No change can forge or forget a letter, by signing one or by starting a dossier afresh.
claim never uses Dossier.sign except [proposals.record_letter]
claim never uses Dossier.new except [Dossier.with_proposal, row_mapping.restored, proposals.create]
claim never uses row_mapping.restored except [storage.load]

fn add_routes(edit router: http.Router<Bearer>) {
  // A lead change may name every person and line of the largest proposal.
  router.with(http.Options { max_body: 512 << 10 }, group => {
    offices.add_routes(edit group)
    proposals.add_routes(edit group)
    changes.add_routes(edit group)
  })

  kept_replies.delete_when_expired(edit router)
  router.health("/healthz", () => true)
}

// HOSTS lists the names that the server answers to, and DATABASE_URL names the database.
fn main() {
  system.private_file_modes()  // so that this machine's other users can't read what it saves
  host = settings.host("HOST") else "127.0.0.1"
  port = settings.port("PORT") else 8080
  admin_token = Keys.get("ADMIN_TOKEN") else fail config.invalid("ADMIN_TOKEN", "it isn't set")
  if not keys.has_min_size(admin_token, 16) {
    fail config.invalid("ADMIN_TOKEN", "it's under 16 bytes, so it could be guessed")
  }

  allowance = Allowance.from_settings()
  http_config = http.Config {
    max_body: requests.largest_body,
    max_kept_response: largest_kept_reply,
    staff_role: Int(Role.admin),
  }

  // Check the settings first, since a migration can't be undone.
  http_config.validate(host)

  // No rule spans two offices, so it's enough that a write locks its office and its proposal.
  var opened = db.open_from_settings(db.all_read_committed())
  opened.migrate<database.Migrations>()

  // Up to four cores serve requests. They share what's created above, and the database's
  // connections. Each has its own copy of anything that's created inside this call
  // (`stet doc SERVICE.cores`).
  cores.each(config.core_count(port), _ => {
    // `add_routes` takes no settings, so `writes.add_change` gets the allowance from `Given`.
    with Db = opened, settings.Given = settings.give(allowance) {
      http.serve(
        host,
        port,
        http_config,
        request => access.sign_in(request, admin_token),
        http.json_errors,
        add_routes,
        order: requests.Order {},
      )
    }
  })
}

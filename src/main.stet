// A service that shows what falls from a submersible as its releases fire, and whether it can still
// rise. NOTES.md has the rules that must always hold. Any number of copies can share the database.

import cores
import keys
import settings
import system
import server/config
import server/db { Db, Tx }
import server/http
import ./access { Bearer, Role }
import ./accounts
import ./approvals
import ./attachments
import ./database
import ./dives
import ./items
import ./payloads
import ./plans
import ./releases
import ./snags

// An approval is saved under the dive, the revision, the plan and the version that its safe
// proposal was made from, and those were read in the same transaction. This covers a route that's
// added later too.
claim before approvals.save(_, _, dive, stored, proposal) inside db.change {
  any dives.find(_, _) returned found { found == dive }
    and any plans.find(_, of, _) returned found { of == dive.name and found == stored }
    and any plans.proposal(_, of, plan) returned made {
      of == dive and plan == stored.plan and made == proposal
    }
}

// Nor is it saved unless that transaction has looked for its withdrawal, and found none.
claim before approvals.save(_, _, dive, stored, _) inside db.change {
  any approvals.withdrawal_of(_, of, name, revision) returned found {
    of == dive.name and name == stored.plan.name and revision == dive.revision and found is none
  }
}

claim never uses access.approvals_to_change except [approvals.save]
claim never uses access.withdrawals_to_change except [approvals.withdraw]

// What a release opens is written only when it's recorded.
claim never uses access.openings_to_change except [releases.add_release]

fn add_routes(edit router: http.Router<Bearer>) {
  // Whatever is created has a unique name, so a request that's sent again can't add it twice.
  router.ignore_idempotency_keys()

  accounts.add_routes(edit router)
  payloads.add_routes(edit router)
  dives.add_routes(edit router)
  items.add_routes(edit router)
  attachments.add_routes(edit router)
  releases.add_routes(edit router)
  plans.add_routes(edit router)
  approvals.add_routes(edit router)
  snags.add_routes(edit router)
  router.health("/healthz", () => true)
}

// HOSTS lists the names that the server answers to, and DATABASE_URL names the database.
fn main() {
  system.private_file_modes()  // so that this machine's other users can't read what it saves
  host = settings.host("HOST") else "127.0.0.1"
  port = settings.port("PORT") else 8080
  admin_token = Keys.get("ADMIN_TOKEN") else fail config.invalid("ADMIN_TOKEN", "it isn't set")
  if not keys.has_min_size(admin_token, 16) {
    fail config.invalid("ADMIN_TOKEN", "it's under 16 bytes, so it could be guessed")
  }

  // The longest list of what's caught takes 33 KB of an address, which counts as a header.
  http_config = http.Config {
    max_body: 65_536,
    max_header_bytes: 65_536,
    staff_role: Int(Role.admin),
  }

  // Check the settings first, since a migration can't be undone.
  http_config.validate(host)

  // Transactions behave as if they ran one at a time, across all copies of the server. So what a
  // handler has checked is still true when it commits.
  var opened = db.open_from_settings(db.all_serializable())
  opened.migrate<database.Migrations>()

  // Up to four cores serve requests. They share what's created above, and the database's
  // connections. Each has its own copy of anything that's created inside this call.
  cores.each(config.core_count(port), _ => {
    with Db = opened {
      http.serve(
        host,
        port,
        http_config,
        request => access.sign_in(request, admin_token),
        http.json_errors,
        add_routes,
      )
    }
  })
}

// Unfolds a spacecraft's stored routines into a day's timeline, and checks it. Any number of copies
// can share the database. NOTES.md has the rules that must always hold.

import cores
import keys
import settings
import system
import server/config
import server/db { Db, Tx }
import server/http
import ./access
import ./accounts
import ./approvals { Approval, Decisions }
import ./clashes
import ./database
import ./handovers
import ./plans
import ./refusals
import ./reports
import ./roles { Role }
import ./routines
import ./snapshots { Snapshot }
import ./spacecraft
import ./tokens { Bearer }

// Whichever route approves a plan has loaded it in the same transaction, and found a draft that has
// the fingerprint in the request and no clash. It records the versions and the limit that it
// loaded.
claim before approvals.record_approval(_, _, id, basis) inside db.change {
  any snapshots.load(_, loaded_id) returned snapshot {
    loaded_id == id
      and snapshot.plan.status == :draft
      and snapshots.pins(basis, snapshot)
      and ((any http.has_read<Approval>(_, _, approval) returned _ {
        approval.fingerprint == snapshot.fingerprint()
      })
        or (any http.has_read<Decisions>(_, _, asked) returned _ {
          any seen in asked.approve { seen.id == id and seen.fingerprint == snapshot.fingerprint() }
        }))
      and any Snapshot.unfold(checked) returned unfolded {
        identical(checked, snapshot)
          and clashes.is_clear(unfolded, snapshot.plan.carryover(), snapshot.max_running)
      }
  }
}

// There's no other way to approve one. A planner's rows only take drafts.
claim never uses access.plans_to_decide except [approvals.record_approval, approvals.withdraw_one]

fn add_routes(edit router: http.Router<Bearer>) {
  accounts.add_routes(edit router)
  spacecraft.add_routes(edit router)
  plans.add_routes(edit router)
  handovers.add_routes(edit router)

  // These load or unfold up to timeline.max_steps steps, which can take half a second.
  router.with(http.Options { cpu: 3s }, group => {
    routines.add_routes(edit group)
    reports.add_routes(edit group)
    approvals.add_routes(edit group)
  })

  router.health("/healthz", () => true)
}

// HOSTS lists the names that the server answers to, and DATABASE_URL names the database.
fn main() {
  system.private_file_modes()  // so that this machine's other users can't read what it saves
  host = settings.host("HOST") else "127.0.0.1"
  port = settings.port("PORT") else 8080
  admin_token = Keys.get("ADMIN_TOKEN") else fail config.invalid("ADMIN_TOKEN", "it isn't set")
  if not keys.has_min_size(admin_token, 16) {
    fail config.invalid("ADMIN_TOKEN", "it's under 16 bytes, so it could be guessed")
  }

  http_config = http.Config { max_body: 1 << 20, staff_role: Int(Role.admin) }

  // Check the settings first, since a migration can't be undone.
  http_config.validate(host)

  // Writes take turns (writes.stet), and each has to see what was saved while it waited for its
  // own.
  var opened = db.open_from_settings(db.all_read_committed())
  opened.migrate<database.Migrations>()

  // Up to four cores serve requests. They share what's created above, and the database's
  // connections. Each has its own copy of anything that's created inside this call
  // (`stet doc SERVICE.cores`).
  cores.each(config.core_count(port), _ => {
    with Db = opened {
      http.serve(
        host,
        port,
        http_config,
        request => tokens.sign_in(request, admin_token),
        refusals.respond,
        add_routes,
        order: tokens.Order {},
      )
    }
  })
}

// An HTTP service for a garment training hall. It derives the piles between sewing operations from
// bundle scans, and tells supervisors where to move trainees. NOTES.md has the rules that must
// always hold.

import cores
import keys
import settings
import system
import server/config
import server/db { Db, Tx }
import server/http
import ./access { Role }
import ./accounts
import ./bundles
import ./database
import ./events
import ./faults
import ./lines
import ./moves
import ./outlook
import ./piles_view
import ./plan
import ./scans
import ./trainees
import ./withdrawals

// No route records sewing or a repair, unless it has checked tickets for that bundle and operation
// in the same transaction.
claim before events.record(_, _, bundle, position, action, _, _) inside db.change {
  if action is :sew | :repair {
    any scans.check_tickets(line, operation, tickets) returned _ {
      identical(line, bundle.line)
        and operation == position
        and any bundles.load_to_change(_, _, id) returned loaded {
          identical(loaded, bundle) and every shown in tickets { shown.bundle_id == id }
        }
    }
  }
}

// No route records a repair of any pieces but those that a scan named in the same request.
claim before events.record(_, _, _, _, action, pieces, _) inside http.run_route {
  if action == :repair {
    any http.has_read<scans.Scan>(_, _, sent) returned _ {
      sent.repair and sent.pieces is some(named) and named == pieces
    }
  }
}

// No route records a withdrawal, except of a scan that it found in the same transaction, and then
// of just that scan's work. A trainee has to have made the scan, and a search for later events has
// to have found none.
claim before events.record(_, worker, bundle, position, action, pieces, _) inside db.change {
  if action is :withdraw_sewing | :withdraw_repair {
    any withdrawals.find_scan(_, _) returned scan {
      (action == :withdraw_repair) == (scan.action == :repair)
        and pieces == scan.pieces
        and bundle.line.stages.get(position)?.id.value == scan.stage_id
        and (worker.role != Int(Role.trainee) or worker.id == scan.account_id)
        and any bundles.load_to_change(_, _, id) returned loaded {
          identical(loaded, bundle) and id == scan.bundle_id
        }
        and any withdrawals.has_later_event(_, asked) returned false { identical(asked, scan) }
    }
  }
}

// A route only changes a bundle that it has locked and loaded in the same transaction, so it can't
// write stale marks over someone else's scan.
claim before events.record(_, _, bundle, _, _, _, _) inside db.change {
  any bundles.load_to_change(_, _, _) returned loaded { identical(loaded, bundle) }
}

fn add_routes(edit router: http.Router<Text>) {
  accounts.add_routes(edit router)
  lines.add_routes(edit router)
  bundles.add_routes(edit router)
  events.add_routes(edit router)
  scans.add_routes(edit router)
  withdrawals.add_routes(edit router)
  faults.add_routes(edit router)
  piles_view.add_routes(edit router)
  outlook.add_routes(edit router)
  plan.add_routes(edit router)
  moves.add_routes(edit router)
  trainees.add_routes(edit router)
  router.health("/healthz", () => true)
}

// HOSTS lists the names that the server answers to, and DATABASE_URL names the database.
fn main() {
  system.private_file_modes()  // so that this machine's other users can't read what it saves
  host = settings.host("HOST") else "127.0.0.1"
  port = settings.port("PORT") else 8080
  admin_token = Keys.get("ADMIN_TOKEN") else fail config.invalid("ADMIN_TOKEN", "it isn't set")
  if not keys.has_min_size(admin_token, 16) {
    fail config.invalid("ADMIN_TOKEN", "it's under 16 bytes, so it could be guessed")
  }

  http_config = http.Config { max_body: 65_536, staff_role: Int(Role.supervisor) }

  // Check the settings first, since a migration can't be undone.
  http_config.validate(host)

  // Transactions behave as if they ran one at a time, across all copies of the server. So what a
  // handler has checked is still true when it commits.
  var opened = db.open_from_settings(db.all_serializable())
  opened.migrate<database.Migrations>()

  // Up to four cores serve requests. They share what's created above, and the database's
  // connections. Each has its own copy of anything that's created inside this call.
  cores.each(config.core_count(port), _ => {
    with Db = opened {
      http.serve(
        host,
        port,
        http_config,
        request => access.sign_in(request, admin_token),
        http.json_errors,
        add_routes,
      )
    }
  })
}

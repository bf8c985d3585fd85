// A scan that was made by mistake is withdrawn by a later event, so it stays in the history.
import error
import server/db { Tx }
import server/http { Created }
import server/verbs { Verbs }
import ./access { Worker }
import ./bundles
import ./events { Event }
import ./garment { Action }
import ./no_body { NoBody }

pub fn add_routes(edit router: http.Router<Text>) {
  router.change("POST /scans/:id/withdrawal", withdraw)
}

fn withdraw(worker: Worker, edit tx: Tx, id: Int, _body: NoBody) -> Created<Event> {
  scan = find_scan(edit tx, id)
  if not access.may_withdraw(worker, scan.account_id) {
    fail error.forbidden("that scan is someone else's, so ask an inspector")
  }

  bundle = bundles.load_to_change(edit tx, worker, scan.bundle_id)
  if has_later_event(edit tx, scan) {
    fail error.conflict("a later event names one of that scan's pieces", code: "too_late")
  }

  position = bundle.line.find_operation(scan.stage_id)
  action: Action = if scan.action == :repair { :withdraw_repair } else { :withdraw_sewing }
  Created(events.record(edit tx, worker, bundle, position, action, scan.pieces))
}

fn find_scan(edit tx: Tx, id: Int) -> Event {
  tx.find<Event>(access.events().where("action in ('sew', 'repair')"), id)
    else fail error.not_found("there's no scan {id}")
}

// An event gets its id while its bundle is locked, so a bundle's ids are in order, though their
// times needn't be. This can't see one that was saved while we waited for the lock. But if that has
// a piece in common, we both update its garment, and so this transaction is run again.
fn has_later_event(edit tx: Tx, scan: Event) -> Bool {
  later = tx.one<Int>("""
    select id from {access.events()}
    where bundle_id = {scan.bundle_id} and id > {scan.id} and pieces && {scan.pieces}::bigint[] limit 1
    """)
  later is not none
}

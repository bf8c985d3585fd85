// Pieces that are faulty or missing, and what inspectors do about them.
import json { Json }
import sql { Row }
import server/db { Page, Tx }
import server/http { Created }
import server/owned
import server/verbs { Verbs }
import ./access { Inspector, Worker }
import ./bundles
import ./events { Event, Pieces }
import ./garment { Action, Mark }
import ./lines { Line }

pub fn add_routes(edit router: http.Router<Text>) {
  router.change("POST /bundles/:id/rework", send_back)
  router.change("POST /bundles/:id/missing", report_missing)
  router.change("POST /bundles/:id/recuts", order_recut)
  router.change("POST /bundles/:id/arrivals", report_arrival)
  router.query("GET /lines/:line_id/faults", list_faults)
}

type Note = Text where it.char_count() <= 500

data Rework is Json { operation_id: Int, pieces: Pieces, note: Note? = none }
data PartReport is Json { part_id: Int, pieces: Pieces, note: Note? = none }

fn send_back(inspector: Inspector, edit tx: Tx, id: Int, rework: Rework) -> Created<Event> {
  worker = inspector.caller
  bundle = bundles.load_to_change(edit tx, worker, id)
  position = bundle.line.find_operation(rework.operation_id)
  Created(events.record(edit tx, worker, bundle, position, :send_back, rework.pieces, rework.note))
}

// Whoever opens a bundle and finds it short may say so.
fn report_missing(worker: Worker, edit tx: Tx, id: Int, report: PartReport) -> Created<Event> {
  record_for_part(edit tx, worker, id, :report_missing, report)
}

fn order_recut(inspector: Inspector, edit tx: Tx, id: Int, report: PartReport) -> Created<Event> {
  record_for_part(edit tx, inspector.caller, id, :recut, report)
}

// A missing piece has been found, or a recut one has come from the cutting room.
fn report_arrival(
  inspector: Inspector,
  edit tx: Tx,
  id: Int,
  report: PartReport,
) -> Created<Event> {
  record_for_part(edit tx, inspector.caller, id, :arrive, report)
}

fn record_for_part(
  edit tx: Tx,
  worker: Worker,
  id: Int,
  action: Action,
  report: PartReport,
) -> Created<Event> {
  bundle = bundles.load_to_change(edit tx, worker, id)
  position = bundle.line.find_part(report.part_id)
  Created(events.record(edit tx, worker, bundle, position, action, report.pieces, report.note))
}

data StoredGarment is Row { bundle_id: Int, number: Int, marks: Text }
data Fault is Json { id: Int, name: Text, mark: Mark }
data FaultyGarment is Json { bundle_id: Int, piece: Int, faults: List<Fault> = [] }

// Lists what's still to be repaired, found or recut, starting with the oldest bundle.
fn list_faults(
  _: Worker,
  edit tx: Tx,
  line_id: Int,
  paging: owned.Wanted<100>,
) -> Page<FaultyGarment> {
  line = lines.load(edit tx, line_id)

  // A garment has a fault if any of its marks is neither done ('d') nor unsewn ('u'). Those are the
  // letters that `garment.Mark` gives them, and `with_faults` leaves out the same two.
  faulty = access.garments().where("line_id = {line_id} and not is_finished and marks ~ '[^du]'")
  page = tx.page<StoredGarment>(faulty, "bundle_id, number", paging.page())
  Page { items: page.items.map(stored => with_faults(line, stored)), next: page.next }
}

fn with_faults(line: Line, stored: StoredGarment) -> FaultyGarment {
  var view = FaultyGarment { bundle_id: stored.bundle_id, piece: stored.number }
  for position, mark in garment.read_marks(stored.marks) {
    if mark is :done | :unsewn { continue }
    stage = line.stages[position]
    view.faults.push(Fault { id: stage.id.value, name: stage.name, mark })
  }

  view
}

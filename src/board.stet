// Shows how the work on a line stands.
import json { Json }
import sql { Row }
import server/db { Tx }
import server/http
import server/row
import server/verbs { Verbs }
import ./access { Worker }
import ./garment { Mark }
import ./lines { Line }
import ./piles { Lot }

pub fn add_routes(edit router: http.Router<Text>) {
  router.query("GET /lines/:id/piles", show_piles)
}

data StoredLot is Row { count: Size, marks: Text }

// Returns the line's unfinished garments, starting with the oldest bundle's.
fn load_lots(edit tx: Tx, line: Line) -> List<Lot> {
  stored = tx.all<StoredLot>("""
    select count(*), marks from {access.garments()} where line_id = {line.id} and not is_finished
    group by bundle_id, marks order by bundle_id, min(number)
    """)
  stored.map(lot => Lot { count: lot.count, marks: garment.read_marks(lot.marks) })
}

// Finished garments are all alike, so one lot does for those of every bundle.
fn load_finished(edit tx: Tx, line: Line) -> Lot {
  count = row.required(
    tx.one<Size>(
      "select count(*) from {access.garments()} where line_id = {line.id} and is_finished"
    )
  )
  Lot { count, marks: List.filled(line.flow.size(), Mark.done) }
}

// ## Piles

data PartPile is Json { id: Int, name: Text, in_hand: Int, missing: Int, recutting: Int }
data Unmatched is Json { id: Int, name: Text, pieces: Int }

data OperationPile is Json {
  id: Int,
  name: Text,
  ready: Int,
  sent_back: Int,
  unmatched: List<Unmatched>,  // by the input that they came from
  output: Int,
}

data PilesView is Json {
  cut: Int,
  finished: Int,
  parts: List<PartPile> = [],
  operations: List<OperationPile> = [],
}

fn show_piles(_: Worker, edit tx: Tx, id: Int) -> PilesView {
  line = lines.load(edit tx, id)
  var lots = load_lots(edit tx, line)
  lots.push(load_finished(edit tx, line))

  counted = piles.count(line.flow, lots)
  var view = PilesView { cut: lots.sum(lot => lot.count), finished: counted.finished }
  for position, pile in counted.by_stage {
    stage = line.stages[position]
    if line.flow.is_part(position) {
      view.parts.push(PartPile {
        id: stage.id.value,
        name: stage.name,
        in_hand: pile.output,
        missing: pile.missing,
        recutting: pile.recutting,
      })
    } else {
      view.operations.push(OperationPile {
        id: stage.id.value,
        name: stage.name,
        ready: pile.ready,
        sent_back: pile.sent_back,
        unmatched: unmatched_at(line, counted, position),
        output: pile.output,
      })
    }
  }

  view
}

fn unmatched_at(line: Line, counted: piles.Piles, operation: Size) -> List<Unmatched> {
  line.flow.inputs(operation).filter_map(input => {
    (stage, pieces) = (line.stages[input], counted.by_stage[input].unmatched)
    if pieces == 0 { none } else { Unmatched { id: stage.id.value, name: stage.name, pieces } }
  })
}

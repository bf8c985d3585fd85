// Shows the piles on a line, as piles.stet counts them.
import json { Json }
import server/db { Tx }
import server/http
import server/verbs { Verbs }
import ./access { Worker }
import ./bundles
import ./lines { Line }
import ./piles

pub fn add_routes(edit router: http.Router<Text>) {
  // The largest line takes about as long as a request is usually allowed.
  router.with(http.Options { cpu: 2s }, group => group.query("GET /lines/:id/piles", show_piles))
}

data PartPile is Json { id: Int, name: Text, in_hand: Int, missing: Int, recutting: Int }
data Unmatched is Json { id: Int, name: Text, pieces: Int }

data OperationPile is Json {
  id: Int,
  name: Text,
  ready: Int,
  sent_back: Int,
  unmatched: List<Unmatched>,  // by the input that they came from
  output: Int,
}

data PilesView is Json {
  cut: Int,
  finished: Int,
  parts: List<PartPile> = [],
  operations: List<OperationPile> = [],
}

fn show_piles(_: Worker, edit tx: Tx, id: Int) -> PilesView {
  line = lines.load(edit tx, id)
  var lots = bundles.load_lots(edit tx, line)
  lots.push(bundles.load_finished(edit tx, line))

  counted = piles.count(line.flow, lots)
  var view = PilesView { cut: lots.sum(lot => lot.count), finished: counted.finished }
  for position, pile in counted.by_stage {
    stage = line.stages[position]
    if line.flow.is_part(position) {
      view.parts.push(PartPile {
        id: stage.id.value,
        name: stage.name,
        in_hand: pile.output,
        missing: pile.missing,
        recutting: pile.recutting,
      })
    } else {
      view.operations.push(OperationPile {
        id: stage.id.value,
        name: stage.name,
        ready: pile.ready,
        sent_back: pile.sent_back,
        unmatched: unmatched_at(line, counted, position),
        output: pile.output,
      })
    }
  }

  view
}

fn unmatched_at(line: Line, counted: piles.Piles, operation: Size) -> List<Unmatched> {
  line.flow.inputs(operation).filter_map(input => {
    (stage, pieces) = (line.stages[input], counted.by_stage[input].unmatched)
    if pieces == 0 { none } else { Unmatched { id: stage.id.value, name: stage.name, pieces } }
  })
}

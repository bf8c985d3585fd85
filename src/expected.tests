// The replies that the server should give, according to the model.
import json { Json }
import ./model { Bundle, Line }

data PartPile { id: Int, name: Text, in_hand: Int, missing: Int, recutting: Int }
data Unmatched { id: Int, name: Text, pieces: Int }

data OperationPile {
  id: Int,
  name: Text,
  ready: Int,
  sent_back: Int,
  unmatched: List<Unmatched>,
  output: Int,
}

data Piles is Json {
  cut: Int,
  finished: Int,
  parts: List<PartPile>,
  operations: List<OperationPile>,
}

pub fn piles(line: Line, bundles: [Bundle]) -> Text {
  all = bundles.flat_map(bundle => bundle.garments)
  json.encode(Piles {
    cut: all.size,
    finished: all.count(garment => garment.is_finished()),
    parts: line.parts.map(part => PartPile {
      id: part.id,
      name: part.name,
      in_hand: all.count(garment => garment.is_good(part.id)),
      missing: all.count(garment => garment.lost.has(part.id)),
      recutting: all.count(garment => garment.on_order.has(part.id)),
    }),
    operations: line.operations.map(at => OperationPile {
      id: at.id,
      name: at.name,
      ready: all.count(garment => garment.is_ready(at.id)),
      sent_back: all.count(garment => garment.faulty.has(at.id)),
      unmatched: at.takes.filter_map(id => {
        pieces = all.count(garment => garment.is_unmatched(id, at.id))
        if pieces == 0 { none } else { Unmatched { id, name: line.stage(id).name, pieces } }
      }),
      output: all.count(garment => garment.is_output(at.id)),
    }),
  })
}

data PartPieces { id: Int, name: Text, ticket: Text, missing: List<Int>, recutting: List<Int> }

data OperationPieces {
  id: Int,
  name: Text,
  ready: List<Int>,
  sent_back: List<Int>,
  done: List<Int>,
}

data BundlePieces is Json {
  id: Int,
  line_id: Int,
  size: Int,
  finished: List<Int>,
  parts: List<PartPieces>,
  operations: List<OperationPieces>,
}

pub fn pieces_of(line: Line, bundle: Bundle) -> Text {
  json.encode(BundlePieces {
    id: bundle.id,
    line_id: bundle.line_id,
    size: bundle.garments.size,
    finished: bundle.pieces_where(garment => garment.is_finished()),
    parts: line.parts.map(part => PartPieces {
      id: part.id,
      name: part.name,
      ticket: "{bundle.id}-{part.id}",
      missing: bundle.pieces_where(garment => garment.lost.has(part.id)),
      recutting: bundle.pieces_where(garment => garment.on_order.has(part.id)),
    }),
    operations: line.operations.map(at => OperationPieces {
      id: at.id,
      name: at.name,
      ready: bundle.pieces_where(garment => garment.is_ready(at.id)),
      sent_back: bundle.pieces_where(garment => garment.faulty.has(at.id)),
      done: bundle.pieces_where(garment => garment.is_good(at.id)),
    }),
  })
}

data Fault { id: Int, name: Text, mark: Text }
data FaultyPiece is Json { bundle_id: Int, piece: Int, faults: List<Fault> = [] }

pub fn faults(line: Line, bundles: [Bundle]) -> Text {
  var listed = List<FaultyPiece>()
  for bundle in bundles {
    for index, garment in bundle.garments {
      var item = FaultyPiece { bundle_id: bundle.id, piece: index + 1 }
      kinds = [
        ("missing", garment.lost),
        ("recutting", garment.on_order),
        ("sent_back", garment.faulty),
      ]
      for stage in line.stages() {
        for (mark, ids) in kinds {
          if ids.has(stage.id) {
            item.faults.push(Fault { id: stage.id, name: stage.name, mark })
          }
        }
      }

      if not item.faults.is_empty() { listed.push(item) }
    }
  }

  json.encode(listed)
}

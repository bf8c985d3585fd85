// The plan that the server should give, worked out from the model as NOTES.md describes it.
import json { Json }
import ./expected_outlook { Named, Trainee, batches_of, crew, named }
import ./model { Bundle, Line }
import ./stopwatch

data Operation { id: Int, name: Text, pieces_left: Int, trainees: Int, planned_trainees: Int }
data Move { trainee: Named, from: Named?, to: Named }
data Finish { garments: Int, seconds: Int }
data Plan { operations: List<Operation>, moves: List<Move>, as_placed: Finish, as_planned: Finish }

Move is Json { writes_null = true }
Plan is Json

pub fn of(line: Line, bundles: [Bundle], trainees: [Trainee]) -> Text {
  left = Map.of(line.operations, at => (at.id, pieces_left(line, bundles, at.id)))
  sent = send_all(line, left, trainees)
  (before, after) = (finish(line, bundles, trainees), finish(line, bundles, sent))
  helps = (-after.garments, after.seconds) < (-before.garments, before.seconds)
  planned = if helps { sent } else { trainees }

  operations = line.operations.map(at => Operation {
    id: at.id,
    name: at.name,
    pieces_left: left[at.id],
    trainees: crew(trainees, at.id),
    planned_trainees: crew(planned, at.id),
  })

  var moves = List<Move>()
  for index, who in trainees {
    if planned[index].place is :at(to) and who.place != :at(to) {
      from: Named? = if who.place is :at(id) { named(line, id) } else { none }
      moves.push(Move { trainee: Named { id: who.id, name: who.name }, from, to: named(line, to) })
    }
  }

  moves.sort_by(move => move.trainee.id)
  json.encode(Plan {
    operations,
    moves,
    as_placed: before,
    as_planned: finish(line, bundles, planned),
  })
}

fn pieces_left(line: Line, bundles: [Bundle], operation: Int) -> Int {
  parts = line.parts.filter(part => line.path_from(part.id).has(operation))
  bundles.flat_map(bundle => bundle.garments).count(garment => {
    (not garment.sewn.has(operation) or garment.faulty.has(operation))
      and not parts.any(part => garment.lost.has(part.id) or garment.on_order.has(part.id))
  })
}

fn finish(line: Line, bundles: [Bundle], trainees: [Trainee]) -> Finish {
  batches = bundles.flat_map(bundle => batches_of(bundle))
  times = stopwatch.run(line, batches, id => crew(trainees, id)).finished_at
  Finish { garments: times.size, seconds: times.max() else 0 }
}

// Floats are exact enough here, since the quotients of such small numbers are equal or far apart.
fn load(line: Line, left: Map<Int, Int>, operation: Int, trainees: Int) -> F64 {
  if left[operation] == 0 { return 0.0 }
  if trainees == 0 { return F64.infinity() }
  F64(left[operation] * line.stage(operation).seconds) / F64(trainees)
}

// `left` has the pieces left at each of the line's operations.
pub fn send_all(line: Line, left: Map<Int, Int>, start: [Trainee]) -> List<Trainee> {
  var trainees = copy start
  loop {
    // Each way to send someone, and then its rank.
    var ways = List<((Size, Int), (F64, Size, F64, Int, Int))>()
    for order, to in line.operations {
      need = load(line, left, to.id, crew(trainees, to.id))
      for index, who in trainees {
        left_behind = match who.place {
          :free => -1.0
          :at(id) if left.has(id) => load(line, left, id, crew(trainees, id) - 1)
          else => continue
        }

        if need > 0.0 and who.approvals.has(to.id) and left_behind < need {
          skills = line.operations.count(at => who.approvals.has(at.id))
          ways.push(((index, to.id), (-need, order, left_behind, skills, who.id)))
        }
      }
    }

    ((index, to), _) = ways.min_by(((_, rank)) => rank) else return trainees
    trainees[index].place = :at(to)
  }
}

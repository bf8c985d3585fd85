// The plan that the server should give, and its answer to a list of moves, worked out from the
// model as NOTES.md describes them.
import json { Json }
import ./expected_outlook { Named, Trainee, batches_of, crew, named, pieces_left }
import ./scenes/hall
import ./model { Bundle, Line }
import ./stopwatch

data Operation { id: Int, name: Text, pieces_left: Int, trainees: Int, planned_trainees: Int }
data Move { trainee: Named, from: Named?, to: Named }
data Finish { garments: Int, seconds: Int }
data Plan { operations: List<Operation>, moves: List<Move>, as_placed: Finish, as_planned: Finish }

Move is Json { writes_null = true }
Plan is Json

pub fn of(line: Line, bundles: [Bundle], trainees: [Trainee]) -> Text {
  left = Map.of(line.operations, at => (at.id, pieces_left(line, bundles, at.id)))
  sent = send_all(line, left, trainees)
  (before, after) = (finish(line, bundles, trainees), finish(line, bundles, sent))
  helps = (-after.garments, after.seconds) < (-before.garments, before.seconds)
  planned = if helps { sent } else { trainees }

  operations = line.operations.map(at => Operation {
    id: at.id,
    name: at.name,
    pieces_left: left[at.id],
    trainees: crew(trainees, at.id),
    planned_trainees: crew(planned, at.id),
  })

  var moves = List<Move>()
  for index, who in trainees {
    if planned[index].place is :at(to) and who.place != :at(to) {
      from: Named? = if who.place is :at(id) { named(line, id) } else { none }
      moves.push(Move { trainee: Named { id: who.id, name: who.name }, from, to: named(line, to) })
    }
  }

  moves.sort_by(move => move.trainee.id)
  json.encode(Plan {
    operations,
    moves,
    as_placed: before,
    as_planned: finish(line, bundles, planned),
  })
}

fn finish(line: Line, bundles: [Bundle], trainees: [Trainee]) -> Finish {
  batches = bundles.flat_map(bundle => batches_of(bundle))
  times = stopwatch.run(line, batches, id => crew(trainees, id)).finished_at
  Finish { garments: times.size, seconds: times.max() else 0 }
}

// Floats are exact enough here, since the quotients of such small numbers are equal or far apart.
fn load(line: Line, left: Map<Int, Int>, operation: Int, trainees: Int) -> F64 {
  if left[operation] == 0 { return 0.0 }
  if trainees == 0 { return F64.infinity() }
  F64(left[operation] * line.stage(operation).seconds) / F64(trainees)
}

// `left` has the pieces left at each of the line's operations.
pub fn send_all(line: Line, left: Map<Int, Int>, start: [Trainee]) -> List<Trainee> {
  var trainees = copy start
  loop {
    // Each way to send someone, and then its rank.
    var ways = List<((Size, Int), (F64, Size, F64, Int, Int))>()
    for order, to in line.operations {
      if crew(trainees, to.id) >= left[to.id] { continue }
      need = load(line, left, to.id, crew(trainees, to.id))
      for index, who in trainees {
        left_behind = match who.place {
          :free => -1.0
          :at(id) if left.has(id) => load(line, left, id, crew(trainees, id) - 1)
          else => continue
        }

        if need > 0.0 and who.approvals.has(to.id) and left_behind < need {
          skills = line.operations.count(at => who.approvals.has(at.id))
          ways.push(((index, to.id), (-need, order, left_behind, skills, who.id)))
        }
      }
    }

    ((index, to), _) = ways.min_by(((_, rank)) => rank) else return trainees
    trainees[index].place = :at(to)
  }
}

// ## Lists of moves

// Returns the answer that a list should get, in the form that `hall.make_moves` gives it.
pub fn answer_to(moves: [hall.Move], line: Line, bundles: [Bundle], trainees: [Trainee]) -> Text {
  is_repeated = moves.any(move => moves.count(other => other.trainee_id == move.trainee_id) > 1)
  if moves.is_empty() or is_repeated or moves.any(move => move.from_id == move.to_id) {
    return "400"
  }

  operations = line.operations.map(at => at.id)
  var named_trainees = List<(hall.Move, Trainee)>()
  for move in moves {
    if not operations.has(move.to_id) or not operations.has(move.from_id else move.to_id) {
      return "404"
    }

    named_trainees.push(
      (move, trainees.first_where(who => who.id == move.trainee_id) else return "404")
    )
  }

  for (move, who) in named_trainees {
    if who.place != if move.from_id is some(id) { :at(id) } else { :free } { return "409 moved" }
  }

  if named_trainees.any(((move, who)) => not who.approvals.has(move.to_id)) {
    return "409 not_approved"
  }

  after = with_moves(trainees, moves)
  for id in operations {
    has_work = bundles.any(bundle => bundle.garments.any(garment => garment.is_waiting(id)))
    if has_work and crew(trainees, id) > 0 and crew(after, id) == 0 { return "409 leaves_work" }
  }

  "204"
}

pub fn with_moves(trainees: [Trainee], moves: [hall.Move]) -> List<Trainee> {
  trainees.map(who => {
    move = moves.first_where(listed => listed.trainee_id == who.id) else return who
    Trainee { ..who, place: :at(move.to_id) }
  })
}

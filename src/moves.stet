// Supervisors move several trainees together, as when they follow a plan.
import error
import json { Json }
import server/db { Tx }
import server/http
import server/verbs { Verbs }
import ./access { Supervisor }
import ./bundles
import ./lines { Line }
import ./piles { Lot, has_waiting_work }
import ./trainees { Trainee }

pub fn add_routes(edit router: http.Router<Text>) {
  // Like the piles, it may have to go through all of a line's unfinished garments.
  router.with(http.Options { cpu: 2s }, group => group.change("POST /lines/:id/moves", make_moves))
}

// With no `from_id`, the trainee is free.
data Move is Json { trainee_id: Int, from_id: Int?, to_id: Int }
  where from_id != to_id, "can't be to where it's from"

type Moves = List<Move>
  where not it.is_empty() and Set.of(it.map(move => move.trainee_id)).size == it.size,
    "must move one or more different trainees"

data MoveList is Json { moves: Moves }

// Each check goes through the whole list before the next begins, since the API fixes their order.
fn make_moves(supervisor: Supervisor, edit tx: Tx, id: Int, sent: MoveList) {
  line = lines.load(edit tx, id)
  for move in sent.moves {
    _ = line.find_operation(move.to_id)
    if move.from_id is some(from_id) { _ = line.find_operation(from_id) }
  }

  involved = load_involved(edit tx, supervisor, sent.moves)
  check_trainees(sent.moves, involved)

  // The garments are only read if they matter, since every scan on the line conflicts with that.
  emptied = emptied_by(sent.moves, involved)
  if not emptied.is_empty() {
    check_no_work(line, bundles.load_lots(edit tx, line), emptied)
  }

  // Lists that race lock their rows in the same order, so they can't deadlock.
  for move in sent.moves.sorted_by(move => move.trainee_id) {
    tx.must_change("""
      update {access.places(supervisor)} set operation_id = {move.to_id}
      where trainee_id = {move.trainee_id}
      """)
  }
}

// Returns the trainees who are named, and everyone at the operations that they're to leave.
fn load_involved(edit tx: Tx, supervisor: Supervisor, moves: [Move]) -> List<Trainee> {
  (named, left) = (moves.map(move => move.trainee_id), moves.filter_map(move => move.from_id))
  involved = trainees.all(supervisor).where("id = any({named}) or operation_id = any({left})")
  tx.all<Trainee>("select * from {involved}")
}

// The trainee is in the hall, is where the move says, and is approved for where it sends them.
spec fn Move.suits(self, trainee: Trainee) -> Bool {
  trainee.id == @trainee_id
    and trainee.is_present
    and trainee.operation_id == @from_id
    and trainee.approved_for.has(@to_id)
}

fn check_trainees(moves: [Move], involved: [Trainee]) {
  claim succeeds == every move in moves {
    involved.find_where(trainee => trainee.id == move.trainee_id) is some(at)
      and move.suits(involved[at])
  }

  named = moves.map(move => {
    involved.find_where(trainee => trainee.id == move.trainee_id)
      else fail error.not_found("there's no trainee {move.trainee_id}")
  })

  for index, move in moves {
    trainee = involved[named[index]]
    if not trainee.is_present or trainee.operation_id != move.from_id {
      fail error.conflict("trainee {trainee.id} isn't where that move says", code: "moved")
    }
  }

  for index, move in moves {
    if not involved[named[index]].approved_for.has(move.to_id) {
      fail error.conflict(
        "trainee {move.trainee_id} isn't approved for operation {move.to_id}",
        code: "not_approved",
      )
    }
  }
}

// Someone is sent to the operation, or is there and isn't moved.
spec fn is_staffed_after(moves: [Move], involved: [Trainee], operation_id: Int) -> Bool {
  (any move in moves { move.to_id == operation_id }) or any trainee in involved {
    trainee.operation_id == operation_id and every move in moves { move.trainee_id != trainee.id }
  }
}

// Returns the ids of the operations that the moves would take the last trainee from.
fn emptied_by(moves: [Move], involved: [Trainee]) -> List<Int> {
  claim every id: Int {
    result.has(id)
      == ((any move in moves { move.from_id == id }) and not is_staffed_after(moves, involved, id))
  }

  var staffed = Set.of(moves.map(move => move.to_id))
  for index, trainee in involved {
    invariant every id: Int {
      staffed.has(id) == is_staffed_after(moves, involved[..index], id)
    }

    if moves.any(move => move.trainee_id == trainee.id) { continue }
    if trainee.operation_id is some(id) { staffed.add(id) }
  }

  moves.filter_map(move => move.from_id).filter(id => not staffed.has(id))
}

fn check_no_work(line: Line, lots: [Lot], operation_ids: [Int]) {
  claim fails == any position, stage in line.stages {
    operation_ids.has(stage.id.value) and has_waiting_work(line.flow, lots, position)
  }

  has_work = piles.waiting_work(line.flow, lots)
  for position, stage in line.stages {
    if has_work[position] and operation_ids.has(stage.id.value) {
      fail error.conflict(
        "nobody would be left for the work at operation {stage.id.value}",
        code: "leaves_work",
      )
    }
  }
}

// A suggested move, as the outlook and the plan show it.
import json { Json }
import ./lines { Label, Line }
import ./relief { Reason }
import ./trainees { Trainee }

pub data Named is Json { id: Int, name: Text }

pub data Suggestion {
  trainee: Named,
  from: Label?,  // It's null for a free trainee.
  to: Label,
  // Only the outlook gives one. As a `Reason?`, a plan's would be written as null.
  reason: Reason??,
}

pub Suggestion is Json { writes_null = true }

// `from` and `to` are positions in the line.
pub fn Suggestion.new(
  line: Line,
  trainee: Trainee,
  from: Size?,
  to: Size,
  reason: Reason?? = none,
) -> Suggestion {
  Suggestion {
    trainee: Named { id: trainee.id, name: trainee.name },
    from: from.map(stage => line.label(stage)),
    to: line.label(to),
    reason,
  }
}

// The move names this trainee and their place, and an operation that they're approved for.
spec fn Suggestion.suits(self, trainee: Trainee) -> Bool {
  @trainee.id == trainee.id
    and @trainee.name == trainee.name
    and (if @from is some(from) {
      trainee.operation_id == from.id.value
    } else {
      trainee.operation_id is none
    })
    and trainee.approved_for.has(@to.id.value)
}

// Each move suits someone who's in the hall.
pub spec fn are_approved(moves: [Suggestion], present: [Trainee]) -> Bool {
  every move in moves {
    any trainee in present { move.suits(trainee) }
  }
}

pub spec fn moves_from(moves: [Suggestion], operation_id: Int) -> Int {
  moves.count(move => move.from is some(from) and from.id.value == operation_id)
}

pub spec fn moves_to(moves: [Suggestion], operation_id: Int) -> Int {
  moves.count(move => move.to.id.value == operation_id)
}

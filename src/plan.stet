// Plans where everyone on a line should work, and says when it would then finish.
import json { Json }
import server/db { Tx }
import server/http
import server/verbs { Verbs }
import ./access { Supervisor }
import ./balance
import ./board { Named }
import ./forecast { Finish }
import ./lines { Label, Line }
import ./piles { Lot }
import ./trainees { Trainee }

pub fn add_routes(edit router: http.Router<Text>) {
  // It plays the line forward twice, where the outlook does once.
  router.with(http.Options { cpu: 4s }, group => group.query("GET /lines/:id/plan", show_plan))
}

data PlannedOperation is Json {
  id: Int,
  name: Text,
  pieces_left: Int,
  trainees: Int,
  planned_trainees: Int,
}

data PlannedMove { trainee: Named, from: Label?, to: Label }
PlannedMove is Json { writes_null = true }

data Plan is Json {
  operations: List<PlannedOperation>,
  moves: List<PlannedMove>,
  as_placed: Finish,
  as_planned: Finish,
}

fn show_plan(supervisor: Supervisor, edit tx: Tx, id: Int) -> Plan {
  line = lines.load(edit tx, id)
  present = board.load_present(edit tx, supervisor, line)
  plan(line, board.load_lots(edit tx, line), present)
}

fn plan(line: Line, lots: [Lot], present: [Trainee]) -> Plan {
  left = piles.pieces_left(line.flow, lots)
  work = List.filled_by(left.size, stage => Size(left[stage] * (line.stages[stage].seconds else 0)))
  placed = board.as_candidates(line, present)
  as_placed = forecast.play(line.flow, board.stations_of(line, placed), lots).finish

  var planned = balance.spread(work, placed)
  var as_planned = forecast.play(line.flow, board.stations_of(line, planned), lots).finish
  if not is_better(as_planned, as_placed) {
    planned = copy placed
    as_planned = as_placed
  }

  var operations = List<PlannedOperation>()
  for position in line.flow.part_count..line.flow.size() {
    operations.push(PlannedOperation {
      id: line.stages[position].id.value,
      name: line.stages[position].name,
      pieces_left: left[position],
      trainees: placed.count(candidate => candidate.station == position),
      planned_trainees: planned.count(candidate => candidate.station == position),
    })
  }

  var moves = List<PlannedMove>()
  for index, trainee in present {
    (from, to) = (placed[index].station, planned[index].station)
    if from == to { continue }
    moves.push(PlannedMove {
      trainee: Named { id: trainee.id, name: trainee.name },
      from: from.map(stage => line.label(stage)),
      to: line.label(to else panic("nobody is taken off the line")),
    })
  }

  Plan { operations, moves, as_placed, as_planned }
}

fn is_better(finish: Finish, other: Finish) -> Bool {
  finish.garments > other.garments
    or (finish.garments == other.garments and finish.seconds < other.seconds)
}

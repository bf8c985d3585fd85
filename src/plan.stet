// Plans where everyone on a line should work, and says when it would then finish.
import json { Json }
import server/db { Tx }
import server/http
import server/verbs { Verbs }
import ./access { Supervisor }
import ./balance { Backlog, stays_or_is_approved }
import ./bundles
import ./forecast { Finish }
import ./lines { Line, ids_differ }
import ./piles { Lot, has_waiting_work, left_at }
import ./staffing { Candidate, crew, crew_at, stands_for }
import ./suggestion { Suggestion, are_approved, moves_from, moves_to }
import ./trainees { Trainee }

pub fn add_routes(edit router: http.Router<Text>) {
  // It plays the line forward twice, where the outlook does once.
  router.with(http.Options { cpu: 4s }, group => group.query("GET /lines/:id/plan", show_plan))
}

data PlannedOperation is Json {
  id: Int,
  name: Text,
  pieces_left: Int,
  trainees: Int,
  planned_trainees: Int,
}

data Plan is Json {
  operations: List<PlannedOperation>,
  moves: List<Suggestion>,
  as_placed: Finish,
  as_planned: Finish,
}

fn show_plan(supervisor: Supervisor, edit tx: Tx, id: Int) -> Plan {
  line = lines.load(edit tx, id)
  present = trainees.load_present(edit tx, supervisor, line)
  plan(line, bundles.load_lots(edit tx, line), present)
}

// The trainees at an operation once all of the moves are made.
spec fn crew_after(moves: [Suggestion], present: [Trainee], operation_id: Int) -> Int {
  crew_at(present, operation_id) + moves_to(moves, operation_id) - moves_from(moves, operation_id)
}

fn plan(line: Line, lots: [Lot], present: [Trainee]) -> Plan {
  // A trainee is sent only where they're approved.
  claim are_approved(result.moves, present)

  // Once every move is made, a station that has work waiting still has someone to sew it.
  claim every position, stage in line.stages {
    if ids_differ(line)
        and has_waiting_work(line.flow, lots, position)
        and crew_at(present, stage.id.value) > 0 {
      crew_after(result.moves, present, stage.id.value) > 0
    }
  }

  // Wherever someone is sent, there's a piece for each trainee once every move is made.
  claim every position, stage in line.stages {
    if ids_differ(line) and any move in result.moves { move.to.id == stage.id } {
      crew_after(result.moves, present, stage.id.value) <= left_at(line.flow, lots, position)
    }
  }

  // There are moves only if they finish more garments, or as many sooner.
  claim result.moves.is_empty()
    or result.as_planned.garments > result.as_placed.garments
    or (result.as_planned.garments == result.as_placed.garments
      and result.as_planned.seconds < result.as_placed.seconds)

  claim result.operations.size == line.flow.size() - line.flow.part_count
  claim every at, operation in result.operations {
    operation.pieces_left == left_at(line.flow, lots, line.flow.part_count + at)
  }

  left = piles.pieces_left(line.flow, lots)
  backlogs = List.filled_by(left.size, stage => Backlog {
    pieces: left[stage],
    seconds: left[stage] * (line.stages[stage].seconds else 0),
  })

  placed = staffing.as_candidates(line, present)
  as_placed = forecast.play(line.flow, staffing.stations_of(line, placed), lots).finish

  var planned = balance.spread(backlogs, placed)
  var as_planned = forecast.play(line.flow, staffing.stations_of(line, planned), lots).finish
  if not is_better(as_planned, as_placed) {
    planned = copy placed
    as_planned = as_placed
  }

  var operations = List<PlannedOperation>()
  for position in line.flow.part_count..line.flow.size() {
    operations.push(PlannedOperation {
      id: line.stages[position].id.value,
      name: line.stages[position].name,
      pieces_left: left[position],
      trainees: placed.count(candidate => candidate.station == position),
      planned_trainees: planned.count(candidate => candidate.station == position),
    })
  }

  shown = moves_between(line, present, placed, planned)
  Plan { operations, moves: shown, as_placed, as_planned }
}

fn moves_between(
  line: Line,
  present: [Trainee],
  placed: [Candidate],
  planned: [Candidate],
) -> List<Suggestion> {
  proved require placed.size == present.size, planned.size == present.size
  proved require every index, candidate in placed {
    stands_for(line, candidate, present[index]) and stays_or_is_approved(candidate, planned[index])
  }

  claim are_approved(result, present)

  claim every move in result {
    any index, candidate in planned {
      candidate.station is some(to)
        and placed[index].station != to
        and line.stages.get(to)?.id == move.to.id
    }
  }

  claim if planned == placed { result.is_empty() }
  claim every position, stage in line.stages {
    if ids_differ(line) {
      moves_to(result, stage.id.value) - moves_from(result, stage.id.value)
        == crew(planned, position) - crew(placed, position)
    }
  }

  var shown = List<Suggestion>()
  for index, trainee in present {
    invariant every position, stage in line.stages {
      if ids_differ(line) {
        moves_to(shown, stage.id.value) - moves_from(shown, stage.id.value)
          == crew(planned[..index], position) - crew(placed[..index], position)
      }
    }

    (from, to) = (placed[index].station, planned[index].station)
    if from == to { continue }
    shown.push(Suggestion(line, trainee, from, to else panic("nobody is taken off the line")))
  }

  shown
}

fn is_better(finish: Finish, other: Finish) -> Bool {
  finish.garments > other.garments
    or (finish.garments == other.garments and finish.seconds < other.seconds)
}

// Shows how the work on a line stands.
import json { Json }
import sql { Row }
import server/db { Tx }
import server/http
import server/row
import server/verbs { Verbs }
import ./access { Supervisor, Worker }
import ./forecast { Station, will_have_work }
import ./garment { Mark }
import ./lines { Label, Line }
import ./moves { Candidate, leaving }
import ./piles { Lot, has_waiting_work, left_at }
import ./trainees { Trainee }

pub fn add_routes(edit router: http.Router<Text>) {
  // The largest line takes about as long as a request is usually allowed.
  router.with(http.Options { cpu: 2s }, group => {
    group.query("GET /lines/:id/piles", show_piles)
    group.query("GET /lines/:id/outlook", show_outlook)
  })
}

data StoredLot is Row { count: Size, marks: Text }

// Returns the line's unfinished garments, starting with the oldest bundle's.
pub fn load_lots(edit tx: Tx, line: Line) -> List<Lot> {
  stored = tx.all<StoredLot>("""
    select count(*), marks from {access.garments()} where line_id = {line.id} and not is_finished
    group by bundle_id, marks order by bundle_id, min(number)
    """)
  stored.map(lot => Lot { count: lot.count, marks: garment.read_marks(lot.marks) })
}

// Finished garments are all alike, so one lot does for those of every bundle.
fn load_finished(edit tx: Tx, line: Line) -> Lot {
  count = row.required(
    tx.one<Size>(
      "select count(*) from {access.garments()} where line_id = {line.id} and is_finished"
    )
  )
  Lot { count, marks: List.filled(line.flow.size(), Mark.done) }
}

// ## Piles

data PartPile is Json { id: Int, name: Text, in_hand: Int, missing: Int, recutting: Int }
data Unmatched is Json { id: Int, name: Text, pieces: Int }

data OperationPile is Json {
  id: Int,
  name: Text,
  ready: Int,
  sent_back: Int,
  unmatched: List<Unmatched>,  // by the input that they came from
  output: Int,
}

data PilesView is Json {
  cut: Int,
  finished: Int,
  parts: List<PartPile> = [],
  operations: List<OperationPile> = [],
}

fn show_piles(_: Worker, edit tx: Tx, id: Int) -> PilesView {
  line = lines.load(edit tx, id)
  var lots = load_lots(edit tx, line)
  lots.push(load_finished(edit tx, line))

  counted = piles.count(line.flow, lots)
  var view = PilesView { cut: lots.sum(lot => lot.count), finished: counted.finished }
  for position, pile in counted.by_stage {
    stage = line.stages[position]
    if line.flow.is_part(position) {
      view.parts.push(PartPile {
        id: stage.id.value,
        name: stage.name,
        in_hand: pile.output,
        missing: pile.missing,
        recutting: pile.recutting,
      })
    } else {
      view.operations.push(OperationPile {
        id: stage.id.value,
        name: stage.name,
        ready: pile.ready,
        sent_back: pile.sent_back,
        unmatched: unmatched_at(line, counted, position),
        output: pile.output,
      })
    }
  }

  view
}

fn unmatched_at(line: Line, counted: piles.Piles, operation: Size) -> List<Unmatched> {
  line.flow.inputs(operation).filter_map(input => {
    (stage, pieces) = (line.stages[input], counted.by_stage[input].unmatched)
    if pieces == 0 { none } else { Unmatched { id: stage.id.value, name: stage.name, pieces } }
  })
}

// ## Outlook

data StationView { operation: Label, trainees: Int, runs_out_in_seconds: Int, held_up_by: Label? }
StationView is Json { writes_null = true }

pub data Named is Json { id: Int, name: Text }
data MoveView { trainee: Named, from: Label?, to: Label, reason: moves.Reason }
MoveView is Json { writes_null = true }

data Outlook {
  next_to_run_out: Label?,      // of the stations that still have work
  stations: List<StationView>,  // those that have trainees, starting with the soonest to run out
  unattended: List<Label>,      // operations that have work and no trainees
  moves: List<MoveView>,
}

Outlook is Json { writes_null = true }

fn show_outlook(supervisor: Supervisor, edit tx: Tx, id: Int) -> Outlook {
  line = lines.load(edit tx, id)
  present = load_present(edit tx, supervisor, line)
  outlook(line, load_lots(edit tx, line), present)
}

// Returns the trainees who are free or on this line, starting with the oldest account.
pub fn load_present(edit tx: Tx, supervisor: Supervisor, line: Line) -> List<Trainee> {
  available = trainees.all(supervisor).where("""
    is_present and (
      operation_id is null
      or operation_id in (select id from {access.stages()} where line_id = {line.id}))
    """)
  tx.all<Trainee>("select * from {available} order by id")
}

// This is true of any stored line, since the id is a primary key, but a proof can't see that.
pub spec fn ids_differ(line: Line) -> Bool {
  every a in 0..line.stages.size, b in 0..line.stages.size {
    a == b or line.stages[a].id.value != line.stages[b].id.value
  }
}

pub spec fn crew_at(present: [Trainee], operation_id: Int) -> Int {
  present.count(trainee => trainee.operation_id is some(id) and id == operation_id)
}

spec fn moves_from(shown: [MoveView], operation_id: Int) -> Int {
  shown.count(move => move.from is some(from) and from.id.value == operation_id)
}

spec fn moves_to(shown: [MoveView], operation_id: Int) -> Int {
  shown.count(move => move.to.id.value == operation_id)
}

// The move names this trainee and their place, and an operation that they're approved for.
spec fn MoveView.suits(self, trainee: Trainee) -> Bool {
  @trainee.id == trainee.id
    and @trainee.name == trainee.name
    and (if @from is some(from) {
      trainee.operation_id == from.id.value
    } else {
      trainee.operation_id is none
    })
    and trainee.approved_for.has(@to.id.value)
}

// Each of the garment's parts is in hand, and each operation that it still needs keeps a trainee
// when these moves have taken theirs. Nobody who's sent there is counted.
spec fn gets_finished(line: Line, marks: [Mark], present: [Trainee], made: [MoveView]) -> Bool {
  every position, stage in line.stages {
    marks.get(position) == :done
      or (position >= line.flow.part_count
        and crew_at(present, stage.id.value) > moves_from(made, stage.id.value))
  }
}

fn outlook(line: Line, lots: [Lot], present: [Trainee]) -> Outlook {
  // A trainee is suggested only for an operation that they've been approved to do.
  claim every move in result.moves {
    any trainee in present { move.suits(trainee) }
  }

  // Even if every move is made, a station that has work waiting keeps someone to sew it.
  claim every position, stage in line.stages {
    if ids_differ(line)
        and has_waiting_work(line.flow, lots, position)
        and crew_at(present, stage.id.value) > 0 {
      moves_from(result.moves, stage.id.value) < crew_at(present, stage.id.value)
    }
  }

  // So does one that will get work as the line is played forward without the moves.
  claim every position, stage in line.stages {
    if ids_differ(line)
        and will_have_work(
          line.flow,
          stations_of(line, as_candidates(line, present)),
          lots,
          position,
        )
        and crew_at(present, stage.id.value) > 0 {
      moves_from(result.moves, stage.id.value) < crew_at(present, stage.id.value)
    }
  }

  // A garment that would be finished as the line is placed still is, whichever moves are made.
  claim every lot in lots {
    if ids_differ(line) and gets_finished(line, lot.marks, present, []) {
      gets_finished(line, lot.marks, present, result.moves)
    }
  }

  // Wherever someone is sent, there's a piece for each trainee, even if nobody leaves.
  claim every position, stage in line.stages {
    sent = moves_to(result.moves, stage.id.value)
    if ids_differ(line) and sent > 0 {
      crew_at(present, stage.id.value) + sent <= left_at(line.flow, lots, position)
    }
  }

  // Work isn't left with nobody at it while a trainee who's approved for it is left free.
  claim every position, stage in line.stages {
    every trainee in present {
      if ids_differ(line)
          and has_waiting_work(line.flow, lots, position)
          and crew_at(present, stage.id.value) == 0
          and trainee.operation_id is none
          and trainee.approved_for.has(stage.id.value) {
        any move in result.moves { move.to.id == stage.id or move.trainee.id == trainee.id }
      }
    }
  }

  candidates = as_candidates(line, present)
  stations = stations_of(line, candidates)

  // Counting by position and by id come to the same, both here and for the moves below.
  prove every position, stage in line.stages {
    if ids_differ(line) {
      stations[position].trainees == crew_at(present, stage.id.value)
    }
  }

  prospects = forecast.play(line.flow, stations, lots).prospects
  var staffed = List<StationView>(), unattended = List<Label>()
  for position, prospect in prospects {
    if prospect.runs_out_in is some(seconds) {
      staffed.push(StationView {
        operation: line.label(position),
        trainees: stations[position].trainees,
        runs_out_in_seconds: seconds,
        held_up_by: prospect.held_up_by.map(stage => line.label(stage)),
      })
    } else if prospect.has_work {
      unattended.push(line.label(position))
    }
  }

  suggested = moves.suggest(stations, prospects, piles.pieces_left(line.flow, lots), candidates)
  shown = suggested.map(move => MoveView {
    trainee: Named { id: present[move.candidate].id, name: present[move.candidate].name },
    from: candidates[move.candidate].station.map(stage => line.label(stage)),
    to: line.label(move.to),
    reason: move.reason,
  })

  prove every position, stage in line.stages {
    if ids_differ(line) {
      moves_from(shown, stage.id.value) == leaving(suggested, candidates, position)
    }
  }

  staffed.sort_by(station => station.runs_out_in_seconds)
  Outlook {
    next_to_run_out: staffed.first_where(station => station.runs_out_in_seconds > 0)?.operation,
    stations: staffed,
    unattended,
    moves: shown,
  }
}

pub fn stations_of(line: Line, candidates: [Candidate]) -> List<Station> {
  List.filled_by(line.stages.size, position => Station {
    seconds: line.stages[position].seconds else 0,
    trainees: candidates.count(candidate => candidate.station == position),
  })
}

// The candidate has the trainee's place, and only approvals that the trainee has.
pub spec fn stands_for(line: Line, candidate: Candidate, trainee: Trainee) -> Bool {
  (if candidate.station is some(at) {
    at < line.stages.size and trainee.operation_id == line.stages[at].id.value
  } else {
    trainee.operation_id is none
  })
    and every at in candidate.approved_for {
      at < line.stages.size and trainee.approved_for.has(line.stages[at].id.value)
    }
}

// Turns the ids of operations into their positions, and leaves out approvals for other lines.
pub fn as_candidates(line: Line, present: [Trainee]) -> List<Candidate> {
  claim result.size == present.size
  claim every index, candidate in result { stands_for(line, candidate, present[index]) }
  claim every index, candidate in result {
    every at, stage in line.stages {
      if ids_differ(line) and present[index].approved_for.has(stage.id.value) {
        candidate.approved_for.has(at)
      }
    }
  }

  var positions = Map<Int, Size>()
  for position, stage in line.stages {
    invariant every id, at in positions { at < position and line.stages[at].id.value == id }
    invariant every at in 0..position { positions.has(line.stages[at].id.value) }

    positions[stage.id.value] = position
  }

  present.map(trainee => Candidate {
    station: trainee.operation_id.map(id => positions.get(id) else panic("they're on this line")),
    approved_for: trainee.approved_for.filter_map(id => positions.get(id)),
  })
}

// Who is at each station of a line. The API knows an operation by its id, and the forecast and the
// rules for moving trainees know it by its position.
import ./forecast { Station }
import ./lines { Line, ids_differ }
import ./trainees { Trainee }

// A trainee who is in the hall, and isn't working on another line.
pub data Candidate { station: Size?, approved_for: List<Size> }

pub spec fn crew(candidates: [Candidate], stage: Int) -> Int {
  candidates.count(candidate => candidate.station is some(at) and at == stage)
}

pub spec fn crew_at(present: [Trainee], operation_id: Int) -> Int {
  present.count(trainee => trainee.operation_id is some(id) and id == operation_id)
}

// The candidate has the trainee's place, and only approvals that the trainee has.
pub spec fn stands_for(line: Line, candidate: Candidate, trainee: Trainee) -> Bool {
  (if candidate.station is some(at) {
    at < line.stages.size and trainee.operation_id == line.stages[at].id.value
  } else {
    trainee.operation_id is none
  })
    and every at in candidate.approved_for {
      at < line.stages.size and trainee.approved_for.has(line.stages[at].id.value)
    }
}

// Turns the ids of operations into their positions, and leaves out approvals for other lines.
pub fn as_candidates(line: Line, present: [Trainee]) -> List<Candidate> {
  claim result.size == present.size
  claim every index, candidate in result { stands_for(line, candidate, present[index]) }
  claim every index, candidate in result {
    every at, stage in line.stages {
      if ids_differ(line) and present[index].approved_for.has(stage.id.value) {
        candidate.approved_for.has(at)
      }
    }
  }

  // Counting by position and by id come to the same.
  claim every position, stage in line.stages {
    if ids_differ(line) { crew(result, position) == crew_at(present, stage.id.value) }
  }

  var positions = Map<Int, Size>()
  for position, stage in line.stages {
    invariant every id, at in positions { at < position and line.stages[at].id.value == id }
    invariant every at in 0..position { positions.has(line.stages[at].id.value) }

    positions[stage.id.value] = position
  }

  present.map(trainee => Candidate {
    station: trainee.operation_id.map(id => positions.get(id) else panic("they're on this line")),
    approved_for: trainee.approved_for.filter_map(id => positions.get(id)),
  })
}

pub fn stations_of(line: Line, candidates: [Candidate]) -> List<Station> {
  List.filled_by(line.stages.size, position => Station {
    seconds: line.stages[position].seconds else 0,
    trainees: candidates.count(candidate => candidate.station == position),
  })
}

import random
import ./expected_outlook { Trainee }
import ./expected_plan
import ./model

fn at(station: Size?, approved_for: List<Size> = [0, 1]) -> Candidate {
  Candidate { station, approved_for }
}

// Returns the stage where each candidate ends up, or a dash if they're left free. Without `pieces`,
// each piece takes a second.
fn places(seconds: [Size], candidates: List<Candidate>, pieces: [Size] = []) -> Text {
  backlogs = List.filled_by(seconds.size, stage => Backlog {
    pieces: pieces.get(stage) else seconds[stage],
    seconds: seconds[stage],
  })

  spread(backlogs, candidates).map(who => who.station.map(stage => "{stage}") else "-").join("")
}

test "each trainee goes to the highest load, and to the earliest in a tie" {
  expect places([2400, 1200], List.filled(6, at(none))) == "010010"
  expect places([1, 9000], [at(none)]) == "0"  // Infinite loads tie.
}

test "nobody is sent without approval, or to an operation with nothing left" {
  expect places([600, 0], [at(none, [1]), at(none, []), at(1, [1])]) == "--1"
  expect places([0, 0], [at(none), at(0), at(0)]) == "-00"
}

test "an operation that nobody can be sent to doesn't hold up the others" {
  expect places([9000, 60], [at(none, [1])]) == "1"
}

test "an operation takes trainees only while it has fewer than it has pieces" {
  expect places([9000, 60], List.filled(5, at(none)), pieces: [1, 3]) == "0111-"

  // One that has too many gets nobody, and gives them up by its load, like any other.
  expect places([9000, 60], [at(0), at(0), at(1), at(none, [0])], pieces: [1, 3]) == "001-"
  expect places([60, 9000], [at(0), at(0), at(0), at(1)], pieces: [1, 2]) == "1001"
}

test "a station gives up its last trainee only if it has nothing left" {
  expect places([1, 9000], [at(0)]) == "0"
  expect places([0, 9000], [at(0)]) == "1"
}

test "loads are compared exactly, and an equal one isn't below" {
  crews = [at(0), at(0), at(0), at(0), at(1), at(1)]
  expect places([300, 200], crews) == "000011"
  expect places([301, 201], crews) == "100011"  // 100 1/3 is below 100 1/2.
  expect places([302, 201], crews) == "000011"
}

test "a free trainee goes first, and then the one whose station is left with the lowest load" {
  // Either of two is enough for stage 0, and after one, stage 1 or 2 can't spare another.
  crews = [at(0), at(1, [0]), at(1, [0]), at(2, [0]), at(2, [0])]
  expect places([100, 70, 60], crews) == "01102"
  expect places([100, 70, 60], crews + [at(none, [0, 1, 2])]) == "011220"
}

test "a free trainee goes even before one whose station has nothing left" {
  expect places([60, 60, 0], [at(2, [0, 1]), at(none, [0, 1])]) == "10"
}

test "a tie goes to the fewest approvals, and then to the first listed" {
  expect places([60, 60], [at(none), at(none, [0])]) == "10"
  expect places([100, 60], [at(0), at(1), at(1, [0]), at(1, [1])]) == "0101"
  expect places([100, 60], [at(0), at(1), at(1)]) == "001"
}

test "a trainee is sent on once another can take their place" {
  expect places([600, 300], [at(0), at(none, [0])]) == "10"
}

// In each, the first covers stage 0 until others have been relieved, and can take it over.
test "a trainee may be sent twice, even back to where they were" {
  expect places([600, 300, 10], [at(none), at(2, [0]), at(none, [2])]) == "102"

  relieved = [at(2, [0]), at(3, [0]), at(none, [2]), at(none, [3])]
  expect places([500, 300, 10, 10], [at(1), at(1, [1])] + relieved) == "110023"
}

// ## Against a model

test "trainees end up where a plain model sends them" (seed: u64) {
  var rng = random.new(seed)
  line = model.draw_line(edit rng, 0)  // so that a stage's id is its position
  ids = line.operations.map(operation => Size(operation.id))
  left = Map.of(ids, id => (Int(id), [0, 1, 2, 3, 4, 6, 12][rng.below(7)]))
  backlogs = line.stages().map(stage => {
    pieces = left.get(stage.id) else 0
    Backlog { pieces, seconds: pieces * stage.seconds }
  })

  candidates = List.filled_by(rng.below(16), _ => Candidate {
    station: ids.get(rng.below(ids.size + 2)),
    approved_for: ids.filter(_ => rng.below(2) == 0),
  })

  expect as_trainees(spread(backlogs, candidates))
    == expected_plan.send_all(line, left, as_trainees(candidates))
}

fn as_trainees(candidates: [Candidate]) -> List<Trainee> {
  List.filled_by(candidates.size, id => Trainee {
    id,
    name: "",
    place: if candidates[id].station is some(stage) { :at(stage) } else { :free },
    approvals: Set.of(candidates[id].approved_for.map(stage => Int(stage))),
  })
}

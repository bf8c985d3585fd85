// Spreads trainees over a line's operations, by the work that each has left.
import ./staffing { Candidate, crew }

// The pieces that a stage has left, and the seconds that one trainee would take for all of them.
pub data Backlog { pieces: Size, seconds: Size }

// A stage's backlog, and the trainees who share it. Its *load* is the seconds for each trainee.
// That's 0 with nothing left, and otherwise infinite with no trainees.
data Workload { left: Backlog, trainees: Size }

fn Workload.has_lower_load(self, other: Workload) -> Bool {
  other.left.seconds > 0
    and (@left.seconds == 0 or @left.seconds * other.trainees < other.left.seconds * @trainees)
}

fn Workload.has_piece_for_one_more(self) -> Bool { @trainees < @left.pieces }

fn Workload.without_one(self) -> Workload { Workload { ..self, trainees: @trainees - 1 } }

// The operation has work left and a piece for one more, and the trainee is free, or their station
// would have a lower load without them.
spec fn can_be_spared(workloads: [Workload], from: Size?, to: Int) -> Bool {
  wanted = workloads.get(to) else return false
  if wanted.left.seconds == 0 or wanted.trainees >= wanted.left.pieces { return false }
  at = from else return true
  own = workloads.get(at) else return false
  if own.left.seconds == 0 { return true }
  if own.trainees <= 1 { return false }
  wanted.trainees == 0
    or own.left.seconds * wanted.trainees < wanted.left.seconds * (own.trainees - 1)
}

spec fn nobody_can_be_sent(workloads: [Workload], candidates: [Candidate]) -> Bool {
  every candidate in candidates {
    every to in candidate.approved_for { not can_be_spared(workloads, candidate.station, to) }
  }
}

// The trainee is where they were, or else at an operation that they're approved for.
pub spec fn stays_or_is_approved(before: Candidate, after: Candidate) -> Bool {
  after.approved_for == before.approved_for
    and (after.station == before.station
      or (after.station is some(to) and before.approved_for.has(to)))
}

// Returns the candidates as they're placed once nobody can be sent anywhere. There's a backlog for
// each stage.
pub fn spread(backlogs: [Backlog], take candidates: List<Candidate>) -> List<Candidate> {
  claim result.size == (old candidates).size
  claim every index, candidate in result {
    stays_or_is_approved((old candidates)[index], candidate)
  }

  // An operation that has work left, and had trainees, ends up with at least one.
  claim every stage, backlog in backlogs {
    if backlog.seconds > 0 and crew(old candidates, stage) > 0 { crew(result, stage) > 0 }
  }

  // Wherever someone is sent, there's a piece for each trainee.
  claim every index, candidate in result {
    if candidate.station is some(to) and (old candidates)[index].station != to {
      to < backlogs.size and crew(result, to) <= backlogs[to].pieces
    }
  }

  // It stops just when nobody can be sent.
  claim nobody_can_be_sent(workloads_of(backlogs, result), result)
  claim if nobody_can_be_sent(workloads_of(backlogs, old candidates), old candidates) {
    result == old candidates
  }

  // This ends, since each step lowers a load, and raises another only to less than that one was.
  loop {
    invariant if nobody_can_be_sent(workloads_of(backlogs, old candidates), old candidates) {
      candidates == old candidates
    }

    workloads = workloads_of(backlogs, candidates)
    to = next_operation(workloads, candidates) else return candidates
    chosen = choose(workloads, candidates, to) else panic("someone can be sent there")
    candidates[chosen].station = to
  }
}

// This is only here for its claim, about two calls in a row.
pub fn spreading_again_moves_nobody(backlogs: [Backlog], take candidates: List<Candidate>) -> Bool {
  claim result

  once = spread(backlogs, candidates)
  spread(backlogs, once) == once
}

fn workloads_of(backlogs: [Backlog], candidates: [Candidate]) -> List<Workload> {
  claim result.size == backlogs.size
  claim every stage, workload in result {
    workload.left == backlogs[stage] and workload.trainees == crew(candidates, stage)
  }

  var workloads = backlogs.map(left => Workload { left, trainees: 0 })
  for candidate in candidates {
    if candidate.station is some(at) { workloads[at].trainees += 1 }
  }

  workloads
}

// Whether a trainee who's at `from`, or free, can be spared for `to`.
fn can_go(workloads: [Workload], from: Size?, to: Size) -> Bool {
  claim result == can_be_spared(workloads, from, to)

  wanted = workloads[to]
  if not wanted.has_piece_for_one_more() { return false }
  at = from else return wanted.left.seconds > 0
  workloads[at].without_one().has_lower_load(wanted)
}

// Of the operations that someone can be sent to, returns the earliest with the highest load.
fn next_operation(workloads: [Workload], candidates: [Candidate]) -> Size? {
  claim if result is none { nobody_can_be_sent(workloads, candidates) }

  var has_offer = List.filled(workloads.size, false)
  for index, candidate in candidates {
    invariant every earlier in candidates[..index] {
      every to in earlier.approved_for {
        if can_be_spared(workloads, earlier.station, to) { has_offer.get(to) == true }
      }
    }

    for to in candidate.approved_for {
      if can_go(workloads, candidate.station, to) { has_offer[to] = true }
    }
  }

  var highest: Size? = none
  for stage, workload in workloads {
    invariant if highest is none {
      every earlier in 0..stage { not has_offer[earlier] }
    }

    if not has_offer[stage] { continue }
    if highest is some(best) and not workloads[best].has_lower_load(workload) { continue }
    highest = stage
  }

  highest
}

// Of the candidates who can be sent to `to`, returns the first of those who are easiest to spare.
fn choose(workloads: [Workload], candidates: [Candidate], to: Size) -> Size? {
  claim if result is some(index) {
    index < candidates.size
      and candidates[index].approved_for.has(to)
      and can_be_spared(workloads, candidates[index].station, to)
  }

  var chosen: Size? = none
  for index, candidate in candidates {
    if not candidate.approved_for.has(to) or not can_go(workloads, candidate.station, to) {
      continue
    }

    if chosen is some(best) and not is_easier_to_spare(workloads, candidate, candidates[best]) {
      continue
    }

    chosen = index
  }

  chosen
}

fn is_easier_to_spare(workloads: [Workload], candidate: Candidate, other: Candidate) -> Bool {
  match (candidate.station, other.station) {
    (none, some(_)) => return true
    (some(_), none) => return false
    (some(at), some(other_at)) => {
      (own, others) = (workloads[at].without_one(), workloads[other_at].without_one())
      if own.has_lower_load(others) { return true }
      if others.has_lower_load(own) { return false }
    }
    (none, none) => {}
  }

  candidate.approved_for.size < other.approved_for.size
}

// Spreads trainees over a line's operations, by the work that each has left.
import ./staffing { Candidate, crew }

// The pieces that a stage has left, and the seconds that one trainee would take for all of them.
pub data Backlog { pieces: Size, work: Size }

// The seconds of work that an operation has left, for each of its trainees. It's 0 with no work,
// and otherwise infinite with no trainees.
data Load { work: Size, trainees: Size, pieces: Size }

fn Load.is_below(self, other: Load) -> Bool {
  other.work > 0 and (@work == 0 or @work * other.trainees < other.work * @trainees)
}

fn Load.without_one(self) -> Load { Load { ..self, trainees: @trainees - 1 } }

// The operation has work left and a piece for one more, and the trainee is free, or their station
// would have a lower load without them.
spec fn can_be_spared(loads: [Load], from: Size?, to: Int) -> Bool {
  wanted = loads.get(to) else return false
  if wanted.work == 0 or wanted.trainees >= wanted.pieces { return false }
  at = from else return true
  own = loads.get(at) else return false
  if own.work == 0 { return true }
  if own.trainees <= 1 { return false }
  wanted.trainees == 0 or own.work * wanted.trainees < wanted.work * (own.trainees - 1)
}

spec fn nobody_can_be_sent(loads: [Load], candidates: [Candidate]) -> Bool {
  every candidate in candidates {
    every to in candidate.approved_for { not can_be_spared(loads, candidate.station, to) }
  }
}

// The trainee is where they were, or else at an operation that they're approved for.
pub spec fn stays_or_is_approved(before: Candidate, after: Candidate) -> Bool {
  after.approved_for == before.approved_for
    and (after.station == before.station
      or (after.station is some(to) and before.approved_for.has(to)))
}

// Returns the candidates as they're placed once nobody can be sent anywhere. There's a backlog for
// each stage.
pub fn spread(backlogs: [Backlog], take candidates: List<Candidate>) -> List<Candidate> {
  claim result.size == (old candidates).size
  claim every index, candidate in result {
    stays_or_is_approved((old candidates)[index], candidate)
  }

  // An operation that has work left, and had trainees, ends up with at least one.
  claim every stage, backlog in backlogs {
    if backlog.work > 0 and crew(old candidates, stage) > 0 { crew(result, stage) > 0 }
  }

  // Wherever someone is sent, there's a piece for each trainee.
  claim every index, candidate in result {
    if candidate.station is some(to) and (old candidates)[index].station != to {
      to < backlogs.size and crew(result, to) <= backlogs[to].pieces
    }
  }

  // It stops just when nobody can be sent.
  claim nobody_can_be_sent(loads_of(backlogs, result), result)
  claim if nobody_can_be_sent(loads_of(backlogs, old candidates), old candidates) {
    result == old candidates
  }

  // This ends, since each step lowers a load, and raises another only to less than that one was.
  loop {
    invariant if nobody_can_be_sent(loads_of(backlogs, old candidates), old candidates) {
      candidates == old candidates
    }

    loads = loads_of(backlogs, candidates)
    to = next_operation(loads, candidates) else return candidates
    chosen = choose(loads, candidates, to) else panic("someone can be sent there")
    candidates[chosen].station = to
  }
}

// This is only here for its claim, about two calls in a row.
pub fn spreading_again_moves_nobody(backlogs: [Backlog], take candidates: List<Candidate>) -> Bool {
  claim result

  once = spread(backlogs, candidates)
  spread(backlogs, once) == once
}

fn loads_of(backlogs: [Backlog], candidates: [Candidate]) -> List<Load> {
  claim result.size == backlogs.size
  claim every stage, load in result {
    load.work == backlogs[stage].work
      and load.pieces == backlogs[stage].pieces
      and load.trainees == crew(candidates, stage)
  }

  var loads = backlogs.map(left => Load { work: left.work, trainees: 0, pieces: left.pieces })
  for candidate in candidates {
    if candidate.station is some(at) { loads[at].trainees += 1 }
  }

  loads
}

// Whether a trainee who's at `from`, or free, can be spared for `to`.
fn can_go(loads: [Load], from: Size?, to: Size) -> Bool {
  claim result == can_be_spared(loads, from, to)

  if loads[to].trainees >= loads[to].pieces { return false }
  if from is some(at) { loads[at].without_one().is_below(loads[to]) } else { loads[to].work > 0 }
}

// Of the operations that someone can be sent to, returns the earliest with the highest load.
fn next_operation(loads: [Load], candidates: [Candidate]) -> Size? {
  claim if result is none { nobody_can_be_sent(loads, candidates) }

  var has_offer = List.filled(loads.size, false)
  for index, candidate in candidates {
    invariant every earlier in candidates[..index] {
      every to in earlier.approved_for {
        if can_be_spared(loads, earlier.station, to) { has_offer.get(to) == true }
      }
    }

    for to in candidate.approved_for {
      if can_go(loads, candidate.station, to) { has_offer[to] = true }
    }
  }

  var highest: Size? = none
  for stage, load in loads {
    invariant if highest is none {
      every earlier in 0..stage { not has_offer[earlier] }
    }

    if not has_offer[stage] { continue }
    if highest is some(best) and not loads[best].is_below(load) { continue }
    highest = stage
  }

  highest
}

// Of the candidates who can be sent to `to`, returns the first of those who are easiest to spare.
fn choose(loads: [Load], candidates: [Candidate], to: Size) -> Size? {
  claim if result is some(index) {
    index < candidates.size
      and candidates[index].approved_for.has(to)
      and can_be_spared(loads, candidates[index].station, to)
  }

  var chosen: Size? = none
  for index, candidate in candidates {
    if not candidate.approved_for.has(to) or not can_go(loads, candidate.station, to) { continue }
    if chosen is some(best) and not is_easier_to_spare(loads, candidate, candidates[best]) {
      continue
    }

    chosen = index
  }

  chosen
}

fn is_easier_to_spare(loads: [Load], candidate: Candidate, other: Candidate) -> Bool {
  match (candidate.station, other.station) {
    (none, some(_)) => return true
    (some(_), none) => return false
    (some(at), some(other_at)) => {
      (left, other_left) = (loads[at].without_one(), loads[other_at].without_one())
      if left.is_below(other_left) { return true }
      if other_left.is_below(left) { return false }
    }
    (none, none) => {}
  }

  candidate.approved_for.size < other.approved_for.size
}

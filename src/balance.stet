// Spreads trainees over a line's operations, by the work that each has left.
import ./moves { Candidate }

// The seconds of work that an operation has left, for each of its trainees. It's 0 with no work,
// and otherwise infinite with no trainees.
data Load { work: Size, trainees: Size }

fn Load.is_below(self, other: Load) -> Bool {
  other.work > 0 and (@work == 0 or @work * other.trainees < other.work * @trainees)
}

fn Load.without_one(self) -> Load { Load { work: @work, trainees: @trainees - 1 } }

// Returns the candidates as they're placed once nobody can be sent anywhere. `work` has the seconds
// that one trainee would take for all that's left at each stage.
pub fn spread(work: [Size], take candidates: List<Candidate>) -> List<Candidate> {
  // This ends, since each step lowers a load, and raises another only to less than that one was.
  loop {
    loads = loads_of(work, candidates)
    to = next_operation(loads, candidates) else return candidates
    chosen = choose(loads, candidates, to) else panic("someone can be sent there")
    candidates[chosen].station = to
  }
}

fn loads_of(work: [Size], candidates: [Candidate]) -> List<Load> {
  var loads = work.map(seconds => Load { work: seconds, trainees: 0 })
  for candidate in candidates {
    if candidate.station is some(at) { loads[at].trainees += 1 }
  }

  loads
}

// Whether a trainee who's at `from`, or free, can be spared for `to`.
fn can_go(loads: [Load], from: Size?, to: Size) -> Bool {
  if from is some(at) { loads[at].without_one().is_below(loads[to]) } else { loads[to].work > 0 }
}

// Of the operations that someone can be sent to, returns the earliest with the highest load.
fn next_operation(loads: [Load], candidates: [Candidate]) -> Size? {
  var has_offer = List.filled(loads.size, false)
  for candidate in candidates {
    for to in candidate.approved_for {
      if can_go(loads, candidate.station, to) { has_offer[to] = true }
    }
  }

  var highest: Size? = none
  for stage, load in loads {
    if not has_offer[stage] { continue }
    if highest is some(best) and not loads[best].is_below(load) { continue }
    highest = stage
  }

  highest
}

// Of the candidates who can be sent to `to`, returns the first of those who are easiest to spare.
fn choose(loads: [Load], candidates: [Candidate], to: Size) -> Size? {
  var chosen: Size? = none
  for index, candidate in candidates {
    if not candidate.approved_for.has(to) or not can_go(loads, candidate.station, to) { continue }
    if chosen is some(best) and not is_easier_to_spare(loads, candidate, candidates[best]) {
      continue
    }

    chosen = index
  }

  chosen
}

fn is_easier_to_spare(loads: [Load], candidate: Candidate, other: Candidate) -> Bool {
  match (candidate.station, other.station) {
    (none, some(_)) => return true
    (some(_), none) => return false
    (some(at), some(other_at)) => {
      (left, other_left) = (loads[at].without_one(), loads[other_at].without_one())
      if left.is_below(other_left) { return true }
      if other_left.is_below(left) { return false }
    }
    (none, none) => {}
  }

  candidate.approved_for.size < other.approved_for.size
}

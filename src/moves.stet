// Chooses a trainee to relieve each holdup.
import json { Json }
import ./forecast { Prospect, Station }

// A trainee who is in the hall, and isn't working on another line.
pub data Candidate { station: Size?, approved_for: List<Size> }

// Why a trainee can be spared, from the least disruptive to the most.
pub type Reason = free | idle | station_keeps_up
pub Reason is Json

pub data Move { candidate: Size, to: Size, reason: Reason }

// Returns the stages that hold a station up, starting with the one that runs out soonest. Any other
// that has work and no trainees follows, since nothing gets past it.
pub fn holdups(prospects: [Prospect]) -> List<Size> {
  var stages = List<Size>()
  for prospect in prospects.sorted_by(each_one => each_one.runs_out_in else 0) {
    if prospect.held_up_by is some(stage) { _ = stages.push_unique(stage) }
  }

  for stage, prospect in prospects {
    if prospect.has_work and prospect.runs_out_in is none { _ = stages.push_unique(stage) }
  }

  stages
}

// The moves are safe together, and so is any one of them alone.
pub fn suggest(stations: [Station], prospects: [Prospect], candidates: [Candidate]) -> List<Move> {
  require stations.size == prospects.size

  // A trainee is suggested only for an operation that they're approved for, where work is waiting.
  claim every move in result { is_sensible(move, prospects, candidates) }

  // Nobody is sent to two places.
  claim every index in 0..candidates.size { result.count(move => move.candidate == index) <= 1 }

  // A station that has work keeps at least one of its trainees.
  claim every stage, station in stations {
    if prospects[stage].has_work and station.trainees > 0 {
      leaving(result, candidates, stage) < station.trainees
    }
  }

  var moves = List<Move>(), staying = stations.map(station => Int(station.trainees))
  for holdup in holdups(prospects) {
    invariant every stage, station in stations {
      staying[stage] == station.trainees - leaving(moves, candidates, stage)
        and (if prospects[stage].has_work and station.trainees > 0 { staying[stage] > 0 })
    }

    if not prospects[holdup].has_work { continue }
    reasons = List.filled_by(stations.size, stage => {
      reason_to_leave(stations[stage], staying[stage], prospects[stage].has_work, stations[holdup])
    })

    chosen = choose(candidates, moves, holdup, reasons) else continue
    moves.push(chosen)
    if candidates[chosen.candidate].station is some(stage) { staying[stage] -= 1 }
  }

  moves
}

spec fn is_sensible(move: Move, prospects: [Prospect], candidates: [Candidate]) -> Bool {
  move.candidate < candidates.size
    and move.to < prospects.size
    and candidates[move.candidate].approved_for.has(move.to)
    and candidates[move.candidate].station != move.to
    and prospects[move.to].has_work
}

spec fn leaving(moves: [Move], candidates: [Candidate], stage: Int) -> Int {
  moves.count(
    move => candidates.get(move.candidate) is some(who) and who.station is some(at) and at == stage
  )
}

// Returns why a station that has `trainees` left can give one to the holdup, if it can.
fn reason_to_leave(station: Station, trainees: Int, has_work: Bool, holdup: Station) -> Reason? {
  claim if has_work and result is not none { trainees > 1 }

  if not has_work { return :idle }

  // If it were left no faster than the holdup is now, it would just become the next holdup, and the
  // trainee would be sent back.
  keeps_up = (trainees - 1) * holdup.seconds > holdup.trainees * station.seconds
  if keeps_up { :station_keeps_up } else { none }
}

// `reasons` says which stations can spare someone. Of the trainees who are as easy to spare, this
// takes the one with the fewest approvals, so that the others are left for other holdups.
fn choose(candidates: [Candidate], made: [Move], holdup: Size, reasons: [Reason?]) -> Move? {
  claim if result is some(move) {
    move.to == holdup and is_open(move, candidates, made, reasons)
  }

  var options = List<Move>()
  for index, candidate in candidates {
    invariant every move in options {
      move.to == holdup and is_open(move, candidates, made, reasons)
    }

    if not candidate.approved_for.has(holdup) or candidate.station == holdup { continue }
    if made.any(move => move.candidate == index) { continue }
    reason = if candidate.station is some(stage) { reasons[stage] else continue } else { :free }
    options.push(Move { candidate: index, to: holdup, reason })
  }

  options.min_by(move => (Int(move.reason), candidates[move.candidate].approved_for.size))
}

spec fn is_open(move: Move, candidates: [Candidate], made: [Move], reasons: [Reason?]) -> Bool {
  candidate = candidates.get(move.candidate) else return false
  candidate.approved_for.has(move.to)
    and candidate.station != move.to
    and made.count(other => other.candidate == move.candidate) == 0
    and (if candidate.station is some(stage) {
      stage < reasons.size and reasons[stage] is not none
    })
}

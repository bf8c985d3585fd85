// Chooses the outlook's moves, which send a trainee to relieve each holdup.
import json { Json }
import ./forecast { Prospect, Station }
import ./staffing { Candidate }

// Why a trainee can be spared, from the least disruptive to the most.
pub type Reason = free | idle | station_keeps_up
pub Reason is Json

// A move of one of the candidates, by their index, to a holdup.
pub data Relief { candidate: Size, to: Size, reason: Reason }

spec fn is_holdup(prospects: [Prospect], stage: Int) -> Bool {
  (any prospect in prospects { prospect.held_up_by is some(holdup) and holdup == stage })
    or (prospects.get(stage) is some(own) and own.has_work and own.runs_out_in is none)
}

// Returns the stages that hold a station up, starting with the one that runs out soonest. Any other
// that has work and no trainees follows, since nothing gets past it.
pub fn holdups(prospects: [Prospect]) -> List<Size> {
  claim every stage in result { is_holdup(prospects, stage) }
  claim every stage in 0..prospects.size {
    if is_holdup(prospects, stage) { result.has(stage) }
  }

  claim every rank, stage in result { not result[..rank].has(stage) }

  var stages = List<Size>()
  by_urgency = prospects.sorted_by(prospect => prospect.runs_out_in else 0)
  for at, prospect in by_urgency {
    invariant every earlier in by_urgency[..at] {
      if earlier.held_up_by is some(stage) { stages.has(stage) }
    }

    if prospect.held_up_by is some(stage) { _ = stages.push_unique(stage) }
  }

  for stage, prospect in prospects {
    invariant every other in prospects {
      if other.held_up_by is some(holdup) { stages.has(holdup) }
    }

    if prospect.has_work and prospect.runs_out_in is none { _ = stages.push_unique(stage) }
  }

  stages
}

// The moves are safe together, and so is any one of them alone.
pub fn suggest(
  stations: [Station],
  prospects: [Prospect],
  pieces_left: [Size],
  candidates: [Candidate],
) -> List<Relief> {
  require stations.size == prospects.size == pieces_left.size

  // A trainee is suggested only for an operation that they're approved for, where work is waiting.
  claim every move in result { is_sensible(move, prospects, candidates) }

  // Nobody is sent where there's no piece for them.
  claim every move in result { stations[move.to].trainees < pieces_left[move.to] }

  // Nobody is sent to two places.
  claim every index in 0..candidates.size { result.count(move => move.candidate == index) <= 1 }

  // A station that has work, or will get some, keeps at least one of its trainees.
  claim every stage, station in stations {
    if prospects[stage].gets_work and station.trainees > 0 {
      leaving(result, candidates, stage) < station.trainees
    }
  }

  // Each move goes to a holdup, and no holdup gets two.
  claim every move in result { is_holdup(prospects, move.to) }
  claim every stage in 0..stations.size { result.count(move => move.to == stage) <= 1 }

  // A holdup that has work, and a piece for one more, goes without a move only if there's nobody
  // left to send.
  claim every stage, prospect in prospects {
    if prospect.has_work
        and stations[stage].trainees < pieces_left[stage]
        and is_holdup(prospects, stage) {
      is_settled(stage, result, stations, prospects, candidates)
    }
  }

  var moves = List<Relief>(), staying = stations.map(station => Int(station.trainees))
  ranked = holdups(prospects)
  for rank, holdup in ranked {
    invariant every move in moves { ranked[..rank].has(move.to) }
    invariant every stage in 0..stations.size {
      moves.count(move => move.to == stage) <= Int(ranked[..rank].has(stage))
    }

    invariant every stage in ranked[..rank] {
      if stage < prospects.size
          and prospects[stage].has_work
          and stations[stage].trainees < pieces_left[stage] {
        is_settled(stage, moves, stations, prospects, candidates)
      }
    }

    invariant every stage, station in stations {
      staying[stage] == station.trainees - leaving(moves, candidates, stage)
        and (if prospects[stage].gets_work and station.trainees > 0 { staying[stage] > 0 })
    }

    if not prospects[holdup].has_work { continue }
    if stations[holdup].trainees >= pieces_left[holdup] { continue }
    reasons = List.filled_by(stations.size, stage => {
      reason_to_leave(stations[stage], staying[stage], prospects[stage], stations[holdup])
    })

    chosen = choose(candidates, moves, holdup, reasons) else continue
    moves.push(chosen)
    if candidates[chosen.candidate].station is some(stage) { staying[stage] -= 1 }
  }

  moves
}

spec fn is_sensible(move: Relief, prospects: [Prospect], candidates: [Candidate]) -> Bool {
  move.candidate < candidates.size
    and move.to < prospects.size
    and candidates[move.candidate].approved_for.has(move.to)
    and candidates[move.candidate].station != move.to
    and prospects[move.to].has_work
}

// The holdup has a move, or else each trainee who's approved for it is there already, is being sent
// elsewhere or can't be spared.
spec fn is_settled(
  holdup: Int,
  moves: [Relief],
  stations: [Station],
  prospects: [Prospect],
  candidates: [Candidate],
) -> Bool {
  require 0 <= holdup < stations.size == prospects.size

  (any move in moves { move.to == holdup }) or every index, candidate in candidates {
    if (any approved in candidate.approved_for { approved == holdup })
        and every move in moves { move.candidate != index } {
      candidate.station is some(at)
        and (at == holdup
          or (at < stations.size
            and is_needed(
              stations[at],
              stations[at].trainees - leaving(moves, candidates, at),
              prospects[at],
              stations[holdup],
            )))
    }
  }
}

// A station that has `trainees` left can't give one to the holdup.
spec fn is_needed(station: Station, trainees: Int, prospect: Prospect, holdup: Station) -> Bool {
  (prospect.gets_work and trainees <= 1)
    or (prospect.has_work and not is_faster(station, trainees - 1, holdup))
}

// With this many trainees, the station sews more pieces a second than the holdup does.
spec fn is_faster(station: Station, trainees: Int, holdup: Station) -> Bool {
  trainees * holdup.seconds > holdup.trainees * station.seconds
}

pub spec fn leaving(moves: [Relief], candidates: [Candidate], stage: Int) -> Int {
  moves.count(
    move => candidates.get(move.candidate) is some(who) and who.station is some(at) and at == stage
  )
}

// Returns why a station that has `trainees` left can give one to the holdup, if it can.
fn reason_to_leave(
  station: Station,
  trainees: Int,
  prospect: Prospect,
  holdup: Station,
) -> Reason? {
  claim if prospect.gets_work and result is not none { trainees > 1 }
  claim (result is none) == is_needed(station, trainees, prospect, holdup)

  if prospect.gets_work and trainees <= 1 { return none }
  if not prospect.has_work { return :idle }

  // If it were left no faster than the holdup is now, it would just become the next holdup, and the
  // trainee would be sent back.
  keeps_up = (trainees - 1) * holdup.seconds > holdup.trainees * station.seconds
  if keeps_up { :station_keeps_up } else { none }
}

// `reasons` says which stations can spare someone. Of the trainees who are as easy to spare, this
// takes the one with the fewest approvals, so that the others are left for other holdups.
fn choose(candidates: [Candidate], made: [Relief], holdup: Size, reasons: [Reason?]) -> Relief? {
  claim if result is some(move) {
    move.to == holdup and is_open(move, candidates, made, reasons)
  }

  claim if result is none {
    every index, candidate in candidates {
      if candidate.approved_for.has(holdup) and every move in made { move.candidate != index } {
        candidate.station is some(at)
          and (at == holdup or (at < reasons.size and reasons[at] is none))
      }
    }
  }

  var options = List<Relief>()
  for index, candidate in candidates {
    invariant every move in options {
      move.to == holdup and is_open(move, candidates, made, reasons)
    }

    if not candidate.approved_for.has(holdup) or candidate.station == holdup { continue }
    if made.any(move => move.candidate == index) { continue }
    reason = if candidate.station is some(stage) { reasons[stage] else continue } else { :free }
    options.push(Relief { candidate: index, to: holdup, reason })
  }

  options.min_by(move => (Int(move.reason), candidates[move.candidate].approved_for.size))
}

spec fn is_open(move: Relief, candidates: [Candidate], made: [Relief], reasons: [Reason?]) -> Bool {
  candidate = candidates.get(move.candidate) else return false
  candidate.approved_for.has(move.to)
    and candidate.station != move.to
    and made.count(other => other.candidate == move.candidate) == 0
    and (if candidate.station is some(stage) {
      stage < reasons.size and reasons[stage] is not none
    })
}

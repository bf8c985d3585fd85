// Chooses the outlook's moves, which send a trainee to relieve each holdup.
import json { Json }
import ./forecast { Prospect, Station }
import ./staffing { Candidate }

// Why a trainee can be spared, from the least disruptive to the most.
pub type Reason = free | idle | station_keeps_up
pub Reason is Json

// A move of one of the candidates, by their index, to a holdup.
pub data Relief { candidate: Size, to: Size, reason: Reason }

// How things stand at one stage.
pub data Standing { station: Station, prospect: Prospect, pieces_left: Size }

// It has work waiting, and a piece for one more trainee.
spec fn Standing.could_use_help(self) -> Bool {
  @prospect.has_work and @station.trainees < @pieces_left
}

spec fn is_holdup(standings: [Standing], stage: Int) -> Bool {
  (any other in standings {
    other.prospect.held_up_by is some(holdup) and holdup == stage
  })
    or (standings.get(stage) is some(own)
      and own.prospect.has_work
      and own.prospect.runs_out_in is none)
}

// Returns the stages that hold a station up, starting with the one that runs out soonest. Any other
// that has work and no trainees follows, since nothing gets past it.
fn holdups(standings: [Standing]) -> List<Size> {
  claim every stage in result { is_holdup(standings, stage) }
  claim every stage in 0..standings.size {
    if is_holdup(standings, stage) { result.has(stage) }
  }

  claim every rank, stage in result { not result[..rank].has(stage) }

  var stages = List<Size>()
  by_urgency = standings.sorted_by(standing => standing.prospect.runs_out_in else 0)
  for at, standing in by_urgency {
    invariant every earlier in by_urgency[..at] {
      if earlier.prospect.held_up_by is some(stage) { stages.has(stage) }
    }

    if standing.prospect.held_up_by is some(stage) { _ = stages.push_unique(stage) }
  }

  for stage, standing in standings {
    invariant every other in standings {
      if other.prospect.held_up_by is some(holdup) { stages.has(holdup) }
    }

    if standing.prospect.is_unattended() { _ = stages.push_unique(stage) }
  }

  stages
}

// The moves are safe together, and so is any one of them alone.
pub fn suggest(standings: [Standing], candidates: [Candidate]) -> List<Relief> {
  // A trainee is suggested only for an operation that they're approved for, where work is waiting
  // and there's a piece for them.
  claim every move in result { is_sensible(move, standings, candidates) }

  // Nobody is sent to two places.
  claim every index in 0..candidates.size { result.count(move => move.candidate == index) <= 1 }

  // A station that has work, or will get some, keeps at least one of its trainees.
  claim every stage, standing in standings {
    if standing.prospect.gets_work and standing.station.trainees > 0 {
      leaving(result, candidates, stage) < standing.station.trainees
    }
  }

  // Each move goes to a holdup, and no holdup gets two.
  claim every move in result { is_holdup(standings, move.to) }
  claim every stage in 0..standings.size { result.count(move => move.to == stage) <= 1 }

  // A holdup that could use help goes without a move only if there's nobody left to send.
  claim every stage, standing in standings {
    if standing.could_use_help() and is_holdup(standings, stage) {
      is_settled(stage, result, standings, candidates)
    }
  }

  var moves = List<Relief>(), staying = standings.map(standing => Int(standing.station.trainees))
  ranked = holdups(standings)
  for rank, holdup in ranked {
    invariant every stage in 0..standings.size {
      moves.count(move => move.to == stage) <= Int(ranked[..rank].has(stage))
    }

    invariant every stage in ranked[..rank] {
      if stage < standings.size and standings[stage].could_use_help() {
        is_settled(stage, moves, standings, candidates)
      }
    }

    invariant every stage, standing in standings {
      staying[stage] == standing.station.trainees - leaving(moves, candidates, stage)
        and (if standing.prospect.gets_work and standing.station.trainees > 0 {
          staying[stage] > 0
        })
    }

    held = standings[holdup]
    if not held.prospect.has_work or held.station.trainees >= held.pieces_left { continue }
    reasons = List.filled_by(standings.size, stage => {
      reason_to_leave(standings[stage], staying[stage], held.station)
    })

    chosen = choose(candidates, moves, holdup, reasons) else continue
    moves.push(chosen)
    if candidates[chosen.candidate].station is some(stage) { staying[stage] -= 1 }
  }

  moves
}

spec fn is_sensible(move: Relief, standings: [Standing], candidates: [Candidate]) -> Bool {
  move.candidate < candidates.size
    and move.to < standings.size
    and candidates[move.candidate].approved_for.has(move.to)
    and candidates[move.candidate].station != move.to
    and standings[move.to].could_use_help()
}

// The holdup has a move, or else each trainee who's approved for it is there already, is being sent
// elsewhere or can't be spared.
spec fn is_settled(
  holdup: Int,
  moves: [Relief],
  standings: [Standing],
  candidates: [Candidate],
) -> Bool {
  require 0 <= holdup < standings.size

  (any move in moves { move.to == holdup }) or every index, candidate in candidates {
    if (any approved in candidate.approved_for { approved == holdup })
        and every move in moves { move.candidate != index } {
      candidate.station is some(at)
        and (at == holdup
          or (at < standings.size
            and is_needed(
              standings[at],
              standings[at].station.trainees - leaving(moves, candidates, at),
              standings[holdup].station,
            )))
    }
  }
}

// A station that has `trainees` left can't give one to the holdup.
spec fn is_needed(own: Standing, trainees: Int, holdup: Station) -> Bool {
  (own.prospect.gets_work and trainees <= 1)
    or (own.prospect.has_work and not is_faster(own.station, trainees - 1, holdup))
}

// With this many trainees, the station sews more pieces a second than the holdup does.
spec fn is_faster(station: Station, trainees: Int, holdup: Station) -> Bool {
  trainees * holdup.seconds > holdup.trainees * station.seconds
}

pub spec fn leaving(moves: [Relief], candidates: [Candidate], stage: Int) -> Int {
  moves.count(
    move => candidates.get(move.candidate) is some(who) and who.station is some(at) and at == stage
  )
}

// Returns why a station that has `trainees` left can give one to the holdup, if it can.
fn reason_to_leave(own: Standing, trainees: Int, holdup: Station) -> Reason? {
  claim if own.prospect.gets_work and result is not none { trainees > 1 }
  claim (result is none) == is_needed(own, trainees, holdup)

  if own.prospect.gets_work and trainees <= 1 { return none }
  if not own.prospect.has_work { return :idle }

  // If it were left no faster than the holdup is now, it would just become the next holdup, and the
  // trainee would be sent back.
  keeps_up = (trainees - 1) * holdup.seconds > holdup.trainees * own.station.seconds
  if keeps_up { :station_keeps_up } else { none }
}

// `reasons` says which stations can spare someone. Of the trainees who are as easy to spare, this
// takes the one with the fewest approvals, so that the others are left for other holdups.
fn choose(candidates: [Candidate], made: [Relief], holdup: Size, reasons: [Reason?]) -> Relief? {
  claim if result is some(move) {
    move.to == holdup and is_open(move, candidates, made, reasons)
  }

  claim if result is none {
    every index, candidate in candidates {
      if candidate.approved_for.has(holdup) and every move in made { move.candidate != index } {
        candidate.station is some(at)
          and (at == holdup or (at < reasons.size and reasons[at] is none))
      }
    }
  }

  var options = List<Relief>()
  for index, candidate in candidates {
    invariant every move in options {
      move.to == holdup and is_open(move, candidates, made, reasons)
    }

    if not candidate.approved_for.has(holdup) or candidate.station == holdup { continue }
    if made.any(move => move.candidate == index) { continue }
    reason = if candidate.station is some(stage) { reasons[stage] else continue } else { :free }
    options.push(Relief { candidate: index, to: holdup, reason })
  }

  options.min_by(move => (Int(move.reason), candidates[move.candidate].approved_for.size))
}

spec fn is_open(move: Relief, candidates: [Candidate], made: [Relief], reasons: [Reason?]) -> Bool {
  candidate = candidates.get(move.candidate) else return false
  candidate.approved_for.has(move.to)
    and candidate.station != move.to
    and made.count(other => other.candidate == move.candidate) == 0
    and (if candidate.station is some(stage) {
      stage < reasons.size and reasons[stage] is not none
    })
}

// Plays a line forward, to find when each station runs out of work and what holds it up.
//
// Everyone stays where they are, and nothing more is cut or found. A station's trainees share one
// lot at a time, in the order that lots reach them, and pass it on when it's all sewn.
import ./flow { Flow }
import ./garment { Mark }
import ./piles { Lot }

// Where an operation is done. A part has one too, with no trainees, so that both go by stage.
pub data Station { seconds: Size, trainees: Size }

pub data Prospect {
  has_work: Bool = false,    // something could be sewn or repaired there now
  runs_out_in: Int? = none,  // in seconds, or none if nobody works there
  held_up_by: Size? = none,  // the stage that it's then waiting for, or none if it has sewn all
}

// When a lot gets to a stage.
type Arrival =
  | after(Journey)
  | stuck_at(Size)  // a part that isn't in hand, or an operation that has no trainees

// `slowest` is the operation on the way where the lot spent longest, queuing and being sewn.
data Journey { seconds: Int = 0, slowest: Size? = none, seconds_at_slowest: Int = 0 }

// A set is complete when the last of its pieces has come.
fn later(a: Arrival, b: Arrival) -> Arrival {
  match (a, b) {
    (:after(first), :after(second)) => if second.seconds > first.seconds { b } else { a }
    (:after(_), :stuck_at(_)) => b
    (:stuck_at(_), :after(_)) => a
    // Parts come first, and no trainee can make up for one of those.
    (:stuck_at(first), :stuck_at(second)) => :stuck_at(min(first, second))
  }
}

// Returns a prospect for each stage. Lots that reach a station together go in the order given.
pub fn play(flow: Flow, stations: [Station], lots: [Lot]) -> List<Prospect> {
  require stations.size == flow.size()

  // The arrivals of all of the lots, for each stage that some of its inputs have been played for.
  var pending = Map<Size, List<Arrival>>()
  var prospects = List<Prospect>()
  for stage, station in stations {
    var arrivals = pending.swap_remove(stage) else List.filled(lots.size, Arrival.after(Journey {}))
    prospects.push(
      if flow.is_part(stage) {
        for index, lot in lots {
          if lot.marks[stage] != :done { arrivals[index] = :stuck_at(stage) }
        }

        Prospect {}
      } else {
        work(flow, stage, station, lots, edit arrivals)
      }
    )

    if edit pending.get(flow.next[stage]) is some(others) {
      for index, edit other in others { other = later(other, arrivals[index]) }
    } else {
      pending[flow.next[stage]] = arrivals
    }
  }

  prospects
}

// Plays one station, and turns each lot's arrival there into its arrival at the next stage.
fn work(
  flow: Flow,
  stage: Size,
  station: Station,
  lots: [Lot],
  edit arrivals: List<Arrival>,
) -> Prospect {
  var queue = List<(Size, Journey)>(), blockers = List<Size>()
  for index, lot in lots {
    if lot.marks[stage] == Mark.done { continue }
    match arrivals[index] {
      :after(journey) => queue.push((index, journey))
      :stuck_at(blocker) => blockers.push(blocker)
    }
  }

  var prospect = Prospect { has_work: queue.any(((_, journey)) => journey.seconds == 0) }
  if station.trainees == 0 {
    for (index, _) in queue { arrivals[index] = :stuck_at(stage) }
    return prospect
  }

  queue.sort_by_int(((_, journey)) => journey.seconds)
  var free_at = 0
  for (index, journey) in queue {
    if journey.seconds > free_at and prospect.runs_out_in is none {
      prospect.runs_out_in = free_at
      prospect.held_up_by = journey.slowest
    }

    sewing = (lots[index].count * station.seconds).ceil_div(station.trainees)
    free_at = max(free_at, journey.seconds) + sewing
    arrivals[index] = :after(journey.leaving(stage, free_at))
  }

  if prospect.runs_out_in is none {
    prospect.runs_out_in = free_at

    // An operation is named ahead of a part, since moving a trainee would help there.
    prospect.held_up_by =
      blockers.first_where(blocker => not flow.is_part(blocker)) else blockers.first()
  }

  prospect
}

fn Journey.leaving(self, stage: Size, at: Int) -> Journey {
  spent = at - @seconds
  if spent <= @seconds_at_slowest { return Journey { ..self, seconds: at } }
  Journey { seconds: at, slowest: stage, seconds_at_slowest: spent }
}

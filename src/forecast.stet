// Plays a line forward, to find when each station runs out of work, what holds it up, and when the
// line finishes.
//
// Everyone stays where they are, and nothing more is cut or found. A station's trainees share one
// lot at a time, in the order that lots reach them, and pass it on when it's all sewn.
import json { Json }
import ./flow { Flow }
import ./garment { Mark, complete_when_inputs_have_passed, has_passed, is_complete_set }
import ./piles { Lot, has_waiting_work }

// Where an operation is done. A part has one too, with no trainees, so that both go by stage.
pub data Station { seconds: Size, trainees: Size }

pub data Prospect {
  has_work: Bool = false,    // something could be sewn or repaired there now
  gets_work: Bool = false,   // it has work, or some will reach it
  runs_out_in: Int? = none,  // in seconds, or none if nobody works there
  held_up_by: Size? = none,  // the stage that it's then waiting for, or none if it has sewn all
}

// It has work now, and nobody to do it.
pub fn Prospect.is_unattended(self) -> Bool { @has_work and @runs_out_in is none }

// How many unfinished garments get finished, and the time until the last of them is.
pub data Finish is Json { garments: Int = 0, seconds: Int = 0 }

pub data Forecast { prospects: List<Prospect>, finish: Finish }

// When a lot gets to a stage.
type Arrival =
  | after(Journey)
  | stuck_at(Size)  // a part that isn't in hand, or an operation that has no trainees

// `slowest` is the operation on the way where the lot spent longest, queuing and being sewn.
data Journey { seconds: Size = 0, slowest: Size? = none, seconds_at_slowest: Int = 0 }

spec fn Arrival.is_now(self) -> Bool { self is :after(journey) and journey.seconds == 0 }

spec fn Arrival.comes(self) -> Bool { self is :after(_) }

// The lot's marks, as they'd be if each operation that has trainees had done its work.
spec fn played_out(flow: Flow, stations: [Station], lot: Lot) -> [Mark] {
  range_list(0, lot.marks.size).map(stage => {
    is_staffed = stage >= flow.part_count and stations.get(stage) is some(at) and at.trainees > 0
    if is_staffed { Mark.done } else { lot.marks[stage] }
  })
}

// Some lot needs this operation, and nothing stops it on the way there.
pub spec fn will_have_work(flow: Flow, stations: [Station], lots: [Lot], stage: Int) -> Bool {
  stage >= flow.part_count and any lot in lots {
    lot.marks.get(stage) != :done and is_complete_set(flow, played_out(flow, stations, lot), stage)
  }
}

// Work that's waiting now counts as work that a station will have, however the line is staffed.
pub proof fn waiting_work_comes(flow: Flow, stations: [Station], lots: [Lot], stage: Int) {
  claim if has_waiting_work(flow, lots, stage) { will_have_work(flow, stations, lots, stage) }
}

// A set is complete when the last of its pieces has come.
fn later(a: Arrival, b: Arrival) -> Arrival {
  claim result.is_now() == (a.is_now() and b.is_now())
  claim result.comes() == (a.comes() and b.comes())

  match (a, b) {
    (:after(first), :after(second)) => if second.seconds > first.seconds { b } else { a }
    (:after(_), :stuck_at(_)) => b
    (:stuck_at(_), :after(_)) => a
    // Parts come first, and no trainee can make up for one of those.
    (:stuck_at(first), :stuck_at(second)) => :stuck_at(min(first, second))
  }
}

// There's a prospect for each stage. Lots that reach a station together go in the order given.
pub fn play(flow: Flow, stations: [Station], lots: [Lot]) -> Forecast {
  require stations.size == flow.size()

  // All work takes time, which is how a lot that's still on its way is told from one that's there.
  require every stage in flow.part_count..stations.size { stations[stage].seconds > 0 }
  require every lot in lots { lot.count > 0 and lot.marks.size == flow.size() }

  claim result.prospects.size == flow.size()
  claim every stage, prospect in result.prospects {
    prospect.has_work == has_waiting_work(flow, lots, stage)
  }

  claim every stage, prospect in result.prospects {
    prospect.gets_work == will_have_work(flow, stations, lots, stage)
      and (if prospect.has_work { prospect.gets_work })
  }

  claim every stage, prospect in result.prospects {
    (prospect.runs_out_in is none) == (stage < flow.part_count or stations[stage].trainees == 0)
  }

  // The arrivals of all of the lots, for each stage that some of its inputs have been played for.
  var pending = Map<Size, List<Arrival>>()
  var prospects = List<Prospect>()
  for stage, station in stations {
    // A lot is at a stage now just when it has passed each input that has been played, and it comes
    // just when it's going to pass them.
    invariant every to, arrivals in pending {
      has_merged(flow, stations, lots, arrivals, to, stage)
    }

    invariant every input in 0..stage { flow.next[input] < stage or pending.has(flow.next[input]) }

    var arrivals = pending.swap_remove(stage) else List.filled(lots.size, Arrival.after(Journey {}))
    prove every index, lot in lots {
      arrivals[index].is_now() == is_complete_set(flow, lot.marks, stage)
        and arrivals[index].comes() == is_complete_set(flow, played_out(flow, stations, lot), stage)
    } by {
      // The same lemma does for the lot as it is, and as it's going to be.
      complete_when_inputs_have_passed(flow, lot.marks, stage)
      complete_when_inputs_have_passed(flow, played_out(flow, stations, lot), stage)
    }

    prospects.push(
      if flow.is_part(stage) {
        for index, lot in lots {
          if lot.marks[stage] != :done { arrivals[index] = :stuck_at(stage) }
        }

        Prospect {}
      } else {
        play_station(flow, stage, station, lots, edit arrivals)
      }
    )

    // The arrivals are now those at the next stage, as far as this input goes.
    prove every index, lot in lots {
      arrivals[index].is_now() == has_passed(flow, lot.marks, stage)
        and arrivals[index].comes() == has_passed(flow, played_out(flow, stations, lot), stage)
    }

    if edit pending.get(flow.next[stage]) is some(others) {
      spec before = others
      merge(edit others, arrivals)
      proof one_more_input(flow, stations, lots, before, others, stage)
    } else {
      prove has_merged(flow, stations, lots, arrivals, flow.next[stage], stage + 1)
      pending[flow.next[stage]] = arrivals
    }
  }

  Forecast { prospects, finish: finish_at_rack(lots, pending[flow.size()]) }
}

fn finish_at_rack(lots: [Lot], arrivals: [Arrival]) -> Finish {
  var finish = Finish {}
  for index, arrival in arrivals {
    // A lot that's there at once was finished already.
    if arrival is :after(journey) and journey.seconds > 0 {
      finish.garments += lots[index].count
      finish.seconds = max(finish.seconds, journey.seconds)
    }
  }

  finish
}

fn merge(edit arrivals: List<Arrival>, others: [Arrival]) {
  require arrivals.size == others.size
  claim arrivals.size == others.size
  claim every index, arrival in arrivals {
    arrival.is_now() == ((old arrivals)[index].is_now() and others[index].is_now())
      and arrival.comes() == ((old arrivals)[index].comes() and others[index].comes())
  }

  for index, edit arrival in arrivals { arrival = later(arrival, others[index]) }
}

// The arrivals at `to` allow for each of its inputs that comes before `end`.
spec fn has_merged(
  flow: Flow,
  stations: [Station],
  lots: [Lot],
  arrivals: [Arrival],
  to: Int,
  end: Int,
) -> Bool {
  require end <= flow.next.size

  arrivals.size == lots.size and every index, lot in lots {
    arrivals[index].is_now() == (every input in 0..end {
      if flow.next[input] == to { has_passed(flow, lot.marks, input) }
    })
      and arrivals[index].comes() == every input in 0..end {
        if flow.next[input] == to { has_passed(flow, played_out(flow, stations, lot), input) }
      }
  }
}

proof fn one_more_input(
  flow: Flow,
  stations: [Station],
  lots: [Lot],
  before: [Arrival],
  after: [Arrival],
  input: Int,
) {
  require 0 <= input < flow.next.size, after.size == lots.size
  require has_merged(flow, stations, lots, before, flow.next[input], input)
  require every index, lot in lots {
    after[index].is_now() == (before[index].is_now() and has_passed(flow, lot.marks, input))
      and after[index].comes()
        == (before[index].comes() and has_passed(flow, played_out(flow, stations, lot), input))
  }

  claim has_merged(flow, stations, lots, after, flow.next[input], input + 1)
}

// ## One station

// Plays one station, and turns each lot's arrival there into its arrival at the next stage.
fn play_station(
  flow: Flow,
  stage: Size,
  station: Station,
  lots: [Lot],
  edit arrivals: List<Arrival>,
) -> Prospect {
  proved require arrivals.size == lots.size,
    station.seconds > 0,
    every lot in lots { lot.count > 0 }
  claim arrivals.size == lots.size
  claim (result.runs_out_in is none) == (station.trainees == 0)
  claim result.has_work == any index, lot in lots {
    lot.marks.get(stage) != :done and (old arrivals)[index].is_now()
  }

  claim every index, lot in lots {
    arrivals[index].is_now() == (lot.marks.get(stage) == :done and (old arrivals)[index].is_now())
  }

  claim result.gets_work == any index, lot in lots {
    lot.marks.get(stage) != :done and (old arrivals)[index].comes()
  }

  claim every index, lot in lots {
    arrivals[index].comes()
      == ((lot.marks.get(stage) == :done or station.trainees > 0) and (old arrivals)[index].comes())
  }

  queue = gather_queue(stage, lots, arrivals)
  prospect = Prospect {
    has_work: queue.coming.any(((_, journey)) => journey.seconds == 0),
    gets_work: not queue.coming.is_empty(),
  }

  if station.trainees == 0 {
    for (index, _) in queue.coming { arrivals[index] = :stuck_at(stage) }

    return prospect
  }

  gap = time_queue(stage, station, lots, take queue.coming, edit arrivals)
  Prospect { ..prospect, runs_out_in: gap.starts_at, held_up_by: holdup(flow, gap, queue.blockers) }
}

// The lots that a station has yet to sew or repair.
data Queue {
  coming: List<(Size, Journey)> = [],  // the index of each that gets there, and when it does
  blockers: List<Size> = [],           // the stage where each of the others is stuck
}

fn gather_queue(stage: Size, lots: [Lot], arrivals: [Arrival]) -> Queue {
  proved require arrivals.size == lots.size

  // Just the lots that need this stage, and will get to it, are coming.
  claim every entry in result.coming {
    entry.0 < lots.size
      and lots[entry.0].marks.get(stage) != :done
      and arrivals[entry.0] == :after(entry.1)
  }

  claim every index, lot in lots {
    if lot.marks.get(stage) != :done and arrivals[index].comes() {
      any entry in result.coming { entry.0 == index }
    }
  }

  var queue = Queue {}
  for index, lot in lots {
    if lot.marks[stage] == Mark.done { continue }
    match arrivals[index] {
      :after(journey) => queue.coming.push((index, journey))
      :stuck_at(blocker) => queue.blockers.push(blocker)
    }
  }

  queue
}

// When a station first has nothing to sew, and the next lot to reach it, if one does.
data Gap { starts_at: Int, next: Journey? }

// Sews the lots in the order that they come, and sets when each goes on to the next stage.
fn time_queue(
  stage: Size,
  station: Station,
  lots: [Lot],
  take coming: List<(Size, Journey)>,
  edit arrivals: List<Arrival>,
) -> Gap {
  proved require arrivals.size == lots.size, station.seconds > 0, station.trainees > 0
  proved require every lot in lots { lot.count > 0 }
  proved require every entry in coming { entry.0 < arrivals.size and arrivals[entry.0].comes() }
  claim are_delayed(old coming, old arrivals, arrivals)
  claim every index, arrival in arrivals { arrival.comes() == (old arrivals)[index].comes() }

  coming.sort_by_int(((_, journey)) => journey.seconds)
  var free_at = 0, first_gap: Gap? = none
  for at, (index, journey) in coming {
    invariant are_delayed(coming[..at], old arrivals, arrivals)

    if journey.seconds > free_at and first_gap is none {
      first_gap = Gap { starts_at: free_at, next: journey }
    }

    sewing = (lots[index].count * station.seconds).ceil_div(station.trainees)
    free_at = max(free_at, journey.seconds) + sewing
    arrivals[index] = :after(journey.leaving(stage, free_at))
  }

  first_gap else Gap { starts_at: free_at, next: none }
}

// Returns the stage that a station waits for in its gap, or none if it has sewn all.
fn holdup(flow: Flow, gap: Gap, blockers: [Size]) -> Size? {
  if gap.next is some(journey) { return journey.slowest }

  // An operation is named ahead of a part, since moving a trainee would help there.
  blockers.first_where(blocker => not flow.is_part(blocker)) else blockers.first()
}

// The lots in `queue` won't be at the next stage at once, and the rest arrive as they did.
spec fn are_delayed(queue: [(Size, Journey)], before: [Arrival], after: [Arrival]) -> Bool {
  after.size == before.size and every index, arrival in after {
    arrival.is_now() == (before[index].is_now() and every entry in queue { entry.0 != index })
  }
}

fn Journey.leaving(self, stage: Size, at: Int) -> Journey {
  spent = at - @seconds
  if spent <= @seconds_at_slowest { return Journey { ..self, seconds: at } }
  Journey { seconds: at, slowest: stage, seconds_at_slowest: spent }
}

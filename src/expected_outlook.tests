// The outlook that the server should give, worked out from the model as NOTES.md describes it.
import json { Json }
import ./model { Bundle, Line }
import ./stopwatch { Batch }

pub type Place = away | free | at(Int)
pub data Trainee { id: Int, name: Text, place: Place = :away, approvals: Set<Int> = Set() }

pub data Named { id: Int, name: Text }
data Station { operation: Named, trainees: Int, runs_out_in_seconds: Int, held_up_by: Named? }
data Move { trainee: Named, from: Named?, to: Named, reason: Reason }
type Reason = free | idle | station_keeps_up

data Outlook {
  next_to_run_out: Named?,
  stations: List<Station>,
  unattended: List<Named>,
  moves: List<Move>,
}

Station is Json { writes_null = true }
Move is Json { writes_null = true }
Outlook is Json { writes_null = true }

pub fn named(line: Line, id: Int) -> Named { Named { id, name: line.stage(id).name } }

pub fn crew(trainees: [Trainee], operation: Int) -> Int {
  trainees.count(trainee => trainee.place == :at(operation))
}

pub fn pieces_left(line: Line, bundles: [Bundle], operation: Int) -> Int {
  parts = line.parts.filter(part => line.path_from(part.id).has(operation))
  bundles.flat_map(bundle => bundle.garments).count(garment => {
    (not garment.sewn.has(operation) or garment.faulty.has(operation))
      and not parts.any(part => garment.lost.has(part.id) or garment.on_order.has(part.id))
  })
}

pub fn of(line: Line, bundles: [Bundle], trainees: [Trainee]) -> Text {
  batches = bundles.flat_map(bundle => batches_of(bundle))
  timed = stopwatch.run(line, batches, id => crew(trainees, id))
  var stations = timed.idle.map((id, idle) => Station {
    operation: named(line, id),
    trainees: crew(trainees, id),
    runs_out_in_seconds: idle.after,
    held_up_by: idle.held_up_by.map(holdup => named(line, holdup)),
  })

  stations.sort_by(station => (station.runs_out_in_seconds, station.operation.id))

  busy = line.operations
    .map(at => at.id)
    .filter(id => batches.any(batch => batch.garment.is_waiting(id)))
  unattended = busy.filter(id => crew(trainees, id) == 0).map(id => named(line, id))
  var moves = List<Move>()
  for holdup in stations.filter_map(station => station.held_up_by) + unattended {
    if not busy.has(holdup.id) or moves.any(move => move.to == holdup) { continue }
    if crew(trainees, holdup.id) >= pieces_left(line, bundles, holdup.id) { continue }
    offers = trainees.filter_map(trainee => {
      move = try offer(line, trainees, busy, timed.reached, moves, trainee, holdup)
      skills = line.operations.count(at => trainee.approvals.has(at.id))
      (move, (Int(move.reason), skills, trainee.id))
    })

    if offers.min_by(((_, rank)) => rank) is some((move, _)) { moves.push(move) }
  }

  next_to_run_out = stations.first_where(station => busy.has(station.operation.id))?.operation
  json.encode(Outlook { next_to_run_out, stations, unattended, moves })
}

pub fn batches_of(bundle: Bundle) -> List<Batch> {
  var batches = List<Batch>()
  for garment in bundle.garments {
    _ = batches.push_unique(Batch {
      count: bundle.garments.count(other => other == garment),
      garment,
    })
  }

  batches
}

// Returns the move that this trainee could make, given those that are `made` already.
fn offer(
  line: Line,
  trainees: [Trainee],
  busy: [Int],
  reached: Set<Int>,
  made: [Move],
  who: Trainee,
  to: Named,
) -> Move? {
  if not who.approvals.has(to.id) or made.any(move => move.trainee.id == who.id) { return none }
  trainee = Named { id: who.id, name: who.name }
  if who.place == :free { return Move { trainee, from: none, to, reason: :free } }

  :at(id) = who.place else return none
  if id == to.id or not line.operations.any(at => at.id == id) { return none }
  from = named(line, id)
  staying = crew(trainees, id) - made.count(move => move.from == from) - 1
  if staying == 0 and reached.has(id) { return none }
  if not busy.has(id) { return Move { trainee, from, to, reason: :idle } }
  if pace(line, id, staying) <= pace(line, to.id, crew(trainees, to.id)) { return none }
  Move { trainee, from, to, reason: :station_keeps_up }
}

// In pieces a second.
fn pace(line: Line, operation: Int, trainees: Int) -> F64 {
  F64(trainees) / F64(line.stage(operation).seconds)
}

// Runs a model's line a second at a time, to see when each station runs out, what it waits for and
// when garments are finished.
import ./model { Garment, Line }

// Garments that travel together. The maps have the second at which they reached or left an
// operation.
pub data Batch {
  count: Int,
  garment: Garment,
  reached: Map<Int, Int> = Map(),
  left: Map<Int, Int> = Map(),
}

pub data Idle { after: Int, held_up_by: Int? }

// `idle` has the operations that have trainees, `reached` those that had work at any time, and
// `finished_at` a second for each garment that the run finished, earliest first.
pub data Run { idle: Map<Int, Idle>, reached: Set<Int>, finished_at: List<Int> }

// `crew` gives the number of trainees at an operation.
pub fn run(line: Line, take batches: List<Batch>, crew: fn(Int) -> Int) -> Run {
  var queues = List.filled(line.operations.size, List<Size>())
  var effort = List.filled(line.operations.size, 0), idle_at = Map<Int, Int>()
  var now = 0, is_busy = true, finished_at = List<Int>()
  while is_busy {
    for station, at in line.operations {
      for index, edit batch in batches {
        if not batch.reached.has(at.id) and batch.garment.is_waiting(at.id) {
          batch.reached[at.id] = now
          queues[station].push(index)
        }
      }
    }

    is_busy = false
    for station, at in line.operations {
      if crew(at.id) == 0 { continue }
      index = queues[station].first() else {
        _ = idle_at.get_or_insert(at.id, now)
        continue
      }

      is_busy = true
      effort[station] += crew(at.id)
      edit batch = batches[index]
      if effort[station] >= batch.count * at.seconds {
        _ = batch.garment.sew(at.id) or batch.garment.repair(at.id)
        batch.left[at.id] = now + 1
        if batch.garment.is_finished() { finished_at.grow_by(batch.count, now + 1) }
        effort[station] = 0
        queues[station].remove(0)
      }
    }

    now += 1
  }

  idle = idle_at.map((id, after) => (id, Idle { after, held_up_by: holdup(batches, id, after) }))
  reached = Set.of(batches.flat_map(batch => batch.reached.keys()))
  Run { idle: Map.of_pairs(idle), reached, finished_at }
}

fn holdup(batches: [Batch], operation: Int, idle_at: Int) -> Int? {
  late = batches.filter(batch => batch.reached.get(operation) is some(second) and second > idle_at)
  if late.min_by(batch => batch.reached[operation]) is some(next) {
    return next.stops_before(operation).min_by(stop => next.reached[stop] - next.left[stop])
  }

  stuck = batches.filter_map(batch => batch.stuck_before(operation))
  (stuck.first_where(stage => stage.seconds > 0) else stuck.first())?.id
}

// Returns the operations where the last of the batch's pieces to get to `stage` were worked on.
fn Batch.stops_before(self, stage: Int) -> List<Int> {
  routes = @garment.line.stage(stage).takes.map(input => {
    var stops = @stops_before(input)
    if @left.has(input) { stops.push(input) }
    stops
  })

  routes.min_by(stops => if stops.last() is some(stop) { -@left[stop] } else { 0 }) else []
}

// Returns the first stage that still keeps the batch from an operation that it needs.
fn Batch.stuck_before(self, operation: Int) -> model.Stage? {
  if @garment.is_good(operation) { return none }
  line = @garment.line
  line.stages().first_where(
    stage => line.path_from(stage.id).has(operation) and not @garment.is_good(stage.id)
  )
}

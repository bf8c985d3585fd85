import random
import ./garment
import ./model { Garment }
import ./stopwatch { Batch }
import ./shirt { attach_collar, collar, hem, lot, run_collar, set_sleeves, shirt_flow }

// Takes the trainees at hem, run_collar, set_sleeves and attach_collar.
fn staffed(trainees: [Size], seconds: [Size] = [60, 20, 30, 40]) -> List<Station> {
  List.filled(3, Station { seconds: 0, trainees: 0 })
    + List.filled_by(4, index => Station { seconds: seconds[index], trainees: trainees[index] })
}

fn prospects_of(stations: [Station], lots: [Lot]) -> List<Prospect> {
  play(shirt_flow(), stations, lots).prospects
}

fn runs_out(seconds: Int, held_up_by: Size?, gets_work: Bool = true) -> Prospect {
  Prospect { has_work: seconds > 0, gets_work, runs_out_in: seconds, held_up_by }
}

test "a station that's fed too slowly runs out when its pile does" {
  lots = [lot(10, "ddddduu"), lot(10, "ddduduu")]
  prospects = prospects_of(staffed([1, 1, 1, 1]), lots)
  expect prospects[set_sleeves] == runs_out(300, hem)
  expect prospects[hem] == runs_out(600, none)
  expect prospects[run_collar] == runs_out(0, none, gets_work: false)
  expect prospects[attach_collar] == runs_out(0, set_sleeves)
}

test "a station that's fed in time lasts until all is sewn" {
  lots = [lot(10, "ddddduu"), lot(10, "ddduduu")]
  expect prospects_of(staffed([2, 1, 1, 1]), lots)[set_sleeves] == runs_out(600, none)
}

test "the holdup is where the next lot spends longest, and not where it is now" {
  stations = staffed([1, 1, 1, 1], [5, 5, 90, 5])
  expect prospects_of(stations, [lot(4, "ddduuuu")])[attach_collar] == runs_out(0, set_sleeves)
}

test "unmatched parts don't keep a join going" {
  lots = [lot(1, "ddddddu"), lot(50, "ddddudu"), lot(50, "ddduduu")]
  prospects = prospects_of(staffed([0, 0, 0, 1]), lots)
  expect prospects[attach_collar] == runs_out(40, run_collar)
  expect prospects[hem] == Prospect { has_work: true, gets_work: true }
  expect prospects[set_sleeves] == Prospect {}
}

test "a repair is work, and its garment skips what it has already been through" {
  prospects = prospects_of(staffed([1, 0, 0, 1]), [lot(1, "dddsddu")])
  expect prospects[hem] == runs_out(60, none) and prospects[attach_collar] == runs_out(0, hem)
}

test "a part is the holdup only if staffing wouldn't help" {
  stations = staffed([0, 1, 1, 1])
  expect prospects_of(stations, [lot(1, "ddruuuu")])[attach_collar]
    == runs_out(0, collar, gets_work: false)
  lots = [lot(1, "ddruuuu"), lot(1, "ddduuuu")]
  expect prospects_of(stations, lots)[attach_collar] == runs_out(0, hem, gets_work: false)
}

test "the line finishes with its last garment, which needn't be its newest" {
  lots = [lot(10, "ddduuuu"), lot(2, "ddddddu")]
  expect play(shirt_flow(), staffed([1, 1, 1, 1]), lots).finish
    == Finish { garments: 12, seconds: 600 + 300 + 400 }
}

test "garments that are stuck, or finished already, don't count toward the finish" {
  lots = [lot(5, "ddddddd"), lot(1, "dddsddd"), lot(9, "ddmuuuu"), lot(3, "ddddddu")]
  expect play(shirt_flow(), staffed([1, 1, 1, 0]), lots).finish
    == Finish { garments: 1, seconds: 60 }
  expect play(shirt_flow(), staffed([0, 1, 1, 0]), lots).finish
    == Finish { garments: 0, seconds: 0 }
}

// ## Against a clock

// Returns the same garments twice, for the forecast and for the model. They may have any marks,
// even those that no scans could lead to.
fn draw_lot(edit rng: random.Rng, line: model.Line) -> (Lot, Batch) {
  var marks = List<Mark>(), modeled = Garment { line }
  for stage in line.stages() {
    mark = if stage.seconds > 0 {
      [Mark.done, :done, :unsewn, :unsewn, :sent_back][rng.below(5)]
    } else {
      [Mark.missing, :recutting].get(rng.below(12)) else :done
    }

    marks.push(mark)
    if stage.seconds > 0 and mark != :unsewn { modeled.sewn.add(stage.id) }
    if mark == :sent_back { modeled.faulty.add(stage.id) }
    if mark == :missing { modeled.lost.add(stage.id) }
    if mark == :recutting { modeled.on_order.add(stage.id) }
  }

  count = 1 + rng.below(4)
  (Lot { count, marks }, Batch { count, garment: modeled })
}

test "the forecast agrees with running the line" (seed: u64) {
  var rng = random.new(seed)
  line = model.draw_line(edit rng, 0)  // so that a stage's id is its position
  stages = line.stages()
  next = stages.map(stage => Size(line.path_from(stage.id).get(1) else stages.size))
  paths = Flow.of(line.parts.size, next) else panic("a drawn line is valid")
  stations = stages.map(stage => Station {
    seconds: stage.seconds,
    trainees: if stage.seconds > 0 { rng.below(4) } else { 0 },
  })

  drawn = List.filled_by(rng.below(6), _ => draw_lot(edit rng, line))
  lots = drawn.map(both => both.0)

  timed = stopwatch.run(line, drawn.map(both => both.1), id => stations[id].trainees)
  played = play(paths, stations, lots)
  expect played.finish.garments == timed.finished_at.size
  expect played.finish.seconds == (timed.finished_at.last() else 0)
  for stage, prospect in played.prospects {
    expect prospect.runs_out_in == timed.idle.get(stage)?.after
    expect prospect.held_up_by == timed.idle.get(stage)?.held_up_by
    expect prospect.gets_work == timed.reached.has(stage)
    expect prospect.has_work == lots.any(waiting => {
      [garment.Action.sew, :repair].any(
        work => garment.refusal(paths, waiting.marks, work, stage) is none
      )
    })

    if prospect.held_up_by is some(holdup) {
      expect holdup != stage and paths.leads_to(holdup, stage)
      expect lots.any(waiting => waiting.marks[holdup] != :done)
    }
  }
}

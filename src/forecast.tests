import ./garment
import ./shirt { attach_collar, collar, hem, lot, run_collar, set_sleeves, shirt_flow }

// Takes the trainees at hem, run_collar, set_sleeves and attach_collar.
fn staffed(trainees: [Size], seconds: [Size] = [60, 20, 30, 40]) -> List<Station> {
  List.filled(3, Station { seconds: 0, trainees: 0 })
    + List.filled_by(4, index => Station { seconds: seconds[index], trainees: trainees[index] })
}

fn runs_out(seconds: Int, held_up_by: Size?) -> Prospect {
  Prospect { has_work: seconds > 0, runs_out_in: seconds, held_up_by }
}

test "a station that's fed too slowly runs out when its pile does" {
  lots = [lot(10, "ddddduu"), lot(10, "ddduduu")]
  prospects = play(shirt_flow(), staffed([1, 1, 1, 1]), lots)
  expect prospects[set_sleeves] == runs_out(300, hem)
  expect prospects[hem] == runs_out(600, none) and prospects[run_collar] == runs_out(0, none)
  expect prospects[attach_collar] == runs_out(0, set_sleeves)
}

test "a station that's fed in time lasts until all is sewn" {
  lots = [lot(10, "ddddduu"), lot(10, "ddduduu")]
  expect play(shirt_flow(), staffed([2, 1, 1, 1]), lots)[set_sleeves] == runs_out(600, none)
}

test "the holdup is where the next lot spends longest, and not where it is now" {
  stations = staffed([1, 1, 1, 1], [5, 5, 90, 5])
  expect play(shirt_flow(), stations, [lot(4, "ddduuuu")])[attach_collar]
    == runs_out(0, set_sleeves)
}

test "unmatched parts don't keep a join going" {
  lots = [lot(1, "ddddddu"), lot(50, "ddddudu"), lot(50, "ddduduu")]
  prospects = play(shirt_flow(), staffed([0, 0, 0, 1]), lots)
  expect prospects[attach_collar] == runs_out(40, run_collar)
  expect prospects[hem] == Prospect { has_work: true } and prospects[set_sleeves] == Prospect {}
}

test "a repair is work, and its garment skips what it has already been through" {
  prospects = play(shirt_flow(), staffed([1, 0, 0, 1]), [lot(1, "dddsddu")])
  expect prospects[hem] == runs_out(60, none) and prospects[attach_collar] == runs_out(0, hem)
}

test "a part is the holdup only if staffing wouldn't help" {
  stations = staffed([0, 1, 1, 1])
  expect play(shirt_flow(), stations, [lot(1, "ddruuuu")])[attach_collar] == runs_out(0, collar)
  lots = [lot(1, "ddruuuu"), lot(1, "ddduuuu")]
  expect play(shirt_flow(), stations, lots)[attach_collar] == runs_out(0, hem)
}

// ## Against a clock

type Few = Int where 1 <= it <= 4
type Crew = Int where 0 <= it <= 2
data SmallLot { count: Few, parts: [Bool; 3], operations: [Bool; 4] }
type SmallLots = List<SmallLot> where it.size <= 5

// Returns when each operation first has nothing to do, by running the line a second at a time.
fn by_the_clock(stations: [Station], take lots: List<Lot>) -> List<Int?> {
  var idle_at = List.filled<Int?>(7, none), queues = List.filled(7, List<Size>())
  var effort = List.filled(7, 0)
  for now in 0..400 {
    for stage in hem..=attach_collar {
      for index, each_lot in lots {
        is_ready = garment.refusal(shirt_flow(), each_lot.marks, :sew, stage) is none
        if is_ready { _ = queues[stage].push_unique(index) }
      }
    }

    for stage in hem..=attach_collar {
      if stations[stage].trainees == 0 { continue }
      index = queues[stage].first() else {
        idle_at[stage] = idle_at[stage] else now
        continue
      }

      effort[stage] += stations[stage].trainees
      if effort[stage] >= lots[index].count * stations[stage].seconds {
        lots[index].marks[stage] = :done
        effort[stage] = 0
        queues[stage].remove(0)
      }
    }
  }

  idle_at
}

test "the forecast agrees with running the line" (
  small: SmallLots,
  crews: [Crew; 4],
  paces: [Few; 4],
) {
  stations = staffed(crews.map(crew => Size(crew)), paces.map(pace => Size(pace)))
  lots = small.map(drawn => Lot {
    count: drawn.count,
    marks: drawn.parts.map(is_lost => if is_lost { Mark.missing } else { :done })
      + drawn.operations.map(is_sewn => if is_sewn { Mark.done } else { :unsewn }),
  })

  prospects = play(shirt_flow(), stations, lots)
  expect prospects.map(prospect => prospect.runs_out_in) == by_the_clock(stations, lots)
  for stage, prospect in prospects {
    expect prospect.has_work
      == lots.any(waiting => garment.refusal(shirt_flow(), waiting.marks, :sew, stage) is none)
    if prospect.held_up_by is some(holdup) {
      expect holdup != stage and shirt_flow().leads_to(holdup, stage)
      expect lots.any(waiting => waiting.marks[holdup] != :done)
    }
  }
}

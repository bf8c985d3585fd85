// Says when each station runs out of work, what holds it up, and who could relieve that.
import json { Json }
import server/db { Tx }
import server/http
import server/verbs { Verbs }
import ./access { Supervisor }
import ./bundles
import ./forecast { will_have_work }
import ./garment { Mark }
import ./lines { Label, Line, ids_differ }
import ./piles { Lot, has_waiting_work, left_at }
import ./relief { Relief, Standing, leaving }
import ./staffing { Candidate, crew, crew_at }
import ./suggestion { Suggestion, are_approved, moves_from, moves_to }
import ./trainees { Trainee }

pub fn add_routes(edit router: http.Router<Text>) {
  // The largest line takes about as long as a request is usually allowed.
  router.with(
    http.Options { cpu: 2s },
    group => group.query("GET /lines/:id/outlook", show_outlook),
  )
}

data StationView { operation: Label, trainees: Int, runs_out_in_seconds: Int, held_up_by: Label? }
StationView is Json { writes_null = true }

data Outlook {
  next_to_run_out: Label?,      // of the stations that still have work
  stations: List<StationView>,  // those that have trainees, starting with the soonest to run out
  unattended: List<Label>,      // operations that have work and no trainees
  moves: List<Suggestion>,
}

Outlook is Json { writes_null = true }

fn show_outlook(supervisor: Supervisor, edit tx: Tx, id: Int) -> Outlook {
  line = lines.load(edit tx, id)
  present = trainees.load_present(edit tx, supervisor, line)
  outlook(line, bundles.load_lots(edit tx, line), present)
}

// Each of the garment's parts is in hand, and each operation that it still needs keeps a trainee
// when these moves have taken theirs. Nobody who's sent there is counted.
spec fn gets_finished(line: Line, marks: [Mark], present: [Trainee], made: [Suggestion]) -> Bool {
  every position, stage in line.stages {
    marks.get(position) == :done
      or (position >= line.flow.part_count
        and crew_at(present, stage.id.value) > moves_from(made, stage.id.value))
  }
}

fn outlook(line: Line, lots: [Lot], present: [Trainee]) -> Outlook {
  // A trainee is suggested only for an operation that they've been approved to do.
  claim are_approved(result.moves, present)

  // Even if every move is made, a station keeps someone if it will have work as the line is played
  // forward without them. By `forecast.waiting_work_comes`, that covers any where work is waiting.
  claim every position, stage in line.stages {
    if ids_differ(line)
        and will_have_work(
          line.flow,
          staffing.stations_of(line, staffing.as_candidates(line, present)),
          lots,
          position,
        )
        and crew_at(present, stage.id.value) > 0 {
      moves_from(result.moves, stage.id.value) < crew_at(present, stage.id.value)
    }
  }

  // A garment that would be finished as the line is placed still is, whichever moves are made.
  claim every lot in lots {
    if ids_differ(line) and gets_finished(line, lot.marks, present, []) {
      gets_finished(line, lot.marks, present, result.moves)
    }
  }

  // Wherever someone is sent, there's a piece for each trainee, even if nobody leaves.
  claim every position, stage in line.stages {
    sent = moves_to(result.moves, stage.id.value)
    if ids_differ(line) and sent > 0 {
      crew_at(present, stage.id.value) + sent <= left_at(line.flow, lots, position)
    }
  }

  // Work isn't left with nobody at it while a trainee who's approved for it is left free.
  claim every position, stage in line.stages {
    every trainee in present {
      if ids_differ(line)
          and has_waiting_work(line.flow, lots, position)
          and crew_at(present, stage.id.value) == 0
          and trainee.operation_id is none
          and trainee.approved_for.has(stage.id.value) {
        any move in result.moves { move.to.id == stage.id or move.trainee.id == trainee.id }
      }
    }
  }

  candidates = staffing.as_candidates(line, present)
  standings = standings_of(line, lots, candidates)

  // A garment that gets finished brings work to each operation that it still needs.
  prove every lot in lots {
    every position, standing in standings {
      if ids_differ(line)
          and gets_finished(line, lot.marks, present, [])
          and lot.marks.get(position) != :done {
        standing.prospect.gets_work
      }
    }
  }

  stations = station_views(line, standings)
  Outlook {
    next_to_run_out: stations.first_where(station => station.runs_out_in_seconds > 0)?.operation,
    stations,
    unattended: unattended(line, standings),
    moves: as_suggestions(line, present, candidates, relief.suggest(standings, candidates)),
  }
}

fn standings_of(line: Line, lots: [Lot], candidates: [Candidate]) -> List<Standing> {
  claim result.size == line.stages.size
  claim every position, standing in result {
    standing.station.trainees == crew(candidates, position)
      and standing.pieces_left <= left_at(line.flow, lots, position)
      and standing.prospect.has_work == has_waiting_work(line.flow, lots, position)
      and standing.prospect.gets_work
        == will_have_work(line.flow, staffing.stations_of(line, candidates), lots, position)
  }

  claim every standing in result {
    if standing.prospect.has_work {
      standing.pieces_left > 0
        and (standing.prospect.runs_out_in is none) == (standing.station.trainees == 0)
    }
  }

  stations = staffing.stations_of(line, candidates)
  prospects = forecast.play(line.flow, stations, lots).prospects
  left = piles.pieces_left(line.flow, lots)
  List.filled_by(stations.size, stage => Standing {
    station: stations[stage],
    prospect: prospects[stage],
    pieces_left: left[stage],
  })
}

fn station_views(line: Line, standings: [Standing]) -> List<StationView> {
  var views = List<StationView>()
  for position, standing in standings {
    seconds = standing.prospect.runs_out_in else continue
    views.push(StationView {
      operation: line.label(position),
      trainees: standing.station.trainees,
      runs_out_in_seconds: seconds,
      held_up_by: standing.prospect.held_up_by.map(stage => line.label(stage)),
    })
  }

  views.sort_by(view => view.runs_out_in_seconds)
  views
}

fn unattended(line: Line, standings: [Standing]) -> List<Label> {
  var labels = List<Label>()
  for position, standing in standings {
    if standing.prospect.is_unattended() { labels.push(line.label(position)) }
  }

  labels
}

fn as_suggestions(
  line: Line,
  present: [Trainee],
  candidates: [Candidate],
  moves: [Relief],
) -> List<Suggestion> {
  // Counting by id and by position come to the same.
  claim every position, stage in line.stages {
    if ids_differ(line) {
      moves_from(result, stage.id.value) == leaving(moves, candidates, position)
        and moves_to(result, stage.id.value) == moves.count(move => move.to == position)
    }
  }

  moves.map(move => {
    from = candidates[move.candidate].station
    Suggestion(line, present[move.candidate], from, move.to, some(move.reason))
  })
}

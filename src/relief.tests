// Stage 0 is a holdup for stage 1, and stage 2 is busy elsewhere in the line.
const three: List<Prospect> = [
  Prospect { has_work: true, gets_work: true, runs_out_in: 900 },
  Prospect { runs_out_in: 0, held_up_by: 0 },
  Prospect { has_work: true, gets_work: true, runs_out_in: 500 },
]

fn at(station: Size?, approved_for: List<Size> = [0]) -> Candidate {
  Candidate { station, approved_for }
}

fn standings_of(
  candidates: [Candidate],
  prospects: [Prospect],
  pieces: Size = 100,
) -> List<Standing> {
  List.filled_by(prospects.size, stage => Standing {
    station: Station {
      seconds: if stage == 2 { 30 } else { 60 },
      trainees: candidates.count(candidate => candidate.station == stage),
    },
    prospect: prospects[stage],
    pieces_left: pieces,
  })
}

fn moves_for(
  candidates: [Candidate],
  prospects: [Prospect] = three,
  pieces: Size = 100,
) -> List<Relief> {
  suggest(standings_of(candidates, prospects, pieces), candidates)
}

fn move(candidate: Size, to: Size, reason: Reason) -> Relief { Relief { candidate, to, reason } }

test "a free trainee goes before an idle one, and an idle one before a busy one" {
  candidates = [at(0), at(2), at(2), at(1), at(none)]
  expect moves_for(candidates) == [move(4, 0, :free)]
  expect moves_for(candidates[..4]) == [move(3, 0, :idle)]
  expect moves_for(candidates[..3]) == [move(1, 0, :station_keeps_up)]
}

test "nobody is suggested without approval" {
  expect moves_for([at(0), at(none, [1, 2]), at(1, [])]) == []
}

test "a station isn't left empty, or as slow as the holdup" {
  expect moves_for([at(2)]) == []
  expect moves_for([at(0), at(0), at(2), at(2)]) == []
}

test "a station that work is coming to keeps its last trainee, so the next in order goes" {
  var prospects = copy three
  prospects[1].gets_work = true
  expect moves_for([at(0), at(1)], prospects) == []
  expect moves_for([at(0), at(1), at(2), at(2)], prospects) == [move(2, 0, :station_keeps_up)]

  // Of two who are idle there, only one goes, though there are two holdups.
  prospects[2].runs_out_in = none
  expect moves_for([at(1, [0, 2]), at(1, [0, 2])], prospects) == [move(0, 0, :idle)]
  prospects[1].gets_work = false
  expect moves_for([at(1, [0, 2]), at(1, [0, 2])], prospects)
    == [move(0, 0, :idle), move(1, 2, :idle)]
}

test "the most urgent holdup is served first, by the trainee who can do least else" {
  prospects = [
    Prospect { has_work: true, gets_work: true },
    Prospect { has_work: true, gets_work: true },
    Prospect { has_work: true, gets_work: true, runs_out_in: 50, held_up_by: 0 },
    Prospect { has_work: true, gets_work: true, runs_out_in: 10, held_up_by: 1 },
    Prospect { has_work: true, gets_work: true },
  ]
  expect holdups(standings_of([], prospects)) == [1, 0, 4]
  expect moves_for([at(none, [0, 1])], prospects) == [move(0, 1, :free)]
  expect moves_for([at(none, [0, 1]), at(none, [1])], prospects)
    == [move(1, 1, :free), move(0, 0, :free)]

  // The station can spare one of its two, and not both.
  expect moves_for([at(2, [0, 1]), at(2, [0, 1])], prospects) == [move(0, 1, :station_keeps_up)]
}

test "a holdup with a trainee for each piece gets nobody, who is left for the next" {
  var prospects = copy three
  prospects[2].runs_out_in = none
  candidates = [at(0), at(0), at(none, [0, 2])]
  expect moves_for(candidates, prospects, pieces: 3) == [move(2, 0, :free)]
  expect moves_for(candidates, prospects, pieces: each(1, 2)) == [move(2, 2, :free)]
}

test "nobody is sent to wait for work" {
  expect moves_for([at(none)], [Prospect {}, Prospect { runs_out_in: 0, held_up_by: 0 }]) == []
}

import ./shirt {
  attach_collar, body, collar, hem, rack, run_collar, set_sleeves, shirt_flow, sleeve,
}

fn sewn_at(operations: [Size]) -> List<Mark> {
  var marks = newly_cut(shirt_flow())
  for operation in operations { apply(shirt_flow(), edit marks, :sew, operation) }
  marks
}

fn finished() -> List<Mark> { sewn_at([hem, run_collar, set_sleeves, attach_collar]) }

fn reaches_rack(marks: [Mark]) -> Bool { complete_sets(shirt_flow(), marks)[rack] }

test "a join waits for each of its inputs" {
  expect sewn_at([set_sleeves]) fails :incomplete_set
  expect sewn_at([hem, set_sleeves, attach_collar]) fails :incomplete_set
  expect not reaches_rack(sewn_at([hem, run_collar, set_sleeves])) and reaches_rack(finished())
}

test "work isn't done twice, or at the wrong kind of stage" {
  expect sewn_at([hem, hem]) fails :marked(:done)
  expect sewn_at([sleeve]) fails :wrong_kind_of_stage
  expect refusal(shirt_flow(), finished(), :recut, hem) == :wrong_kind_of_stage
  expect refusal(shirt_flow(), finished(), :repair, hem) == :marked(:done)
  expect refusal(shirt_flow(), sewn_at([]), :send_back, hem) == :marked(:unsewn)
}

test "a fault holds up all that the piece has been joined to, until it's repaired" {
  var marks = sewn_at([hem, run_collar, set_sleeves])
  apply(shirt_flow(), edit marks, :send_back, hem)
  expect refusal(shirt_flow(), marks, :sew, attach_collar) == :incomplete_set
  expect refusal(shirt_flow(), marks, :sew, hem) == :marked(:sent_back)
  apply(shirt_flow(), edit marks, :repair, hem)
  expect marks == sewn_at([hem, run_collar, set_sleeves])
}

test "a piece that's found goes on from where it was" {
  var marks = finished()
  apply(shirt_flow(), edit marks, :report_missing, collar)
  expect not reaches_rack(marks)
  apply(shirt_flow(), edit marks, :arrive, collar)
  expect reaches_rack(marks)
}

test "a recut piece starts again, and the other parts keep their work" {
  var marks = finished()
  apply(shirt_flow(), edit marks, :send_back, set_sleeves)
  apply(shirt_flow(), edit marks, :recut, body)
  expect refusal(shirt_flow(), marks, :sew, set_sleeves) == :incomplete_set
  apply(shirt_flow(), edit marks, :arrive, body)
  expect marks == sewn_at([hem, run_collar])
}

test "a withdrawal puts back the mark that its scan found" {
  var marks = sewn_at([hem, run_collar])
  apply(shirt_flow(), edit marks, :withdraw_sewing, hem)
  expect marks == sewn_at([run_collar])
  expect refusal(shirt_flow(), marks, :withdraw_sewing, hem) == :marked(:unsewn)

  apply(shirt_flow(), edit marks, :send_back, run_collar)
  faulty = copy marks
  apply(shirt_flow(), edit marks, :repair, run_collar)
  apply(shirt_flow(), edit marks, :withdraw_repair, run_collar)
  expect marks == faulty
}

test "marks read back from their letters" (marks: List<Mark>) {
  expect read_marks(spell(marks)) == marks
}

expect spell(Mark.all) == "dusmr"

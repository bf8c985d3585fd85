import ./shirt { attach_collar, body, collar, hem, rack, set_sleeves, shirt_flow, sleeve }

fn sewing(name: Name, takes: List<Name>) -> Operation { Operation { name, seconds: 30, takes } }

test "a description becomes a flow" {
  planned = plan(
    ["sleeve", "body", "collar"],
    [
      sewing("hem", ["Sleeve "]),
      sewing("run collar", ["collar"]),
      sewing("set sleeves", ["body", "hem"]),
      sewing("attach collar", ["set sleeves", "run collar"]),
    ],
  )
  expect planned == shirt_flow()
  expect planned.inputs(set_sleeves) == [body, hem]
  expect planned.leads_to(sleeve, attach_collar) and planned.leads_to(collar, rack)
  expect not planned.leads_to(collar, set_sleeves) and not planned.leads_to(hem, sleeve)
}

test "a description has to end in one garment" {
  expect plan(["a"], []) fails :no_operations
  expect plan(["a", "A"], [sewing("x", ["a"])]) fails :repeated_name("A")
  expect plan(["a"], [sewing("a", ["a"])]) fails :repeated_name("a")
  expect plan([], [sewing("x", [])]) fails :takes_nothing("x")
  expect plan(["a"], [sewing("x", ["a", "x"])]) fails :unknown_input("x")
  expect plan(["a"], [sewing("x", ["y"]), sewing("y", ["a"])]) fails :unknown_input("y")
  expect plan(["a"], [sewing("x", ["a", "a"])]) fails :taken_twice("a")
  expect plan(["a"], [sewing("x", ["a"]), sewing("y", ["a", "x"])]) fails :taken_twice("a")
  expect plan(["a", "b"], [sewing("x", ["a"])]) fails :never_taken("b")
  expect plan(["a", "b"], [sewing("x", ["a"]), sewing("y", ["b"])]) fails :never_taken("x")
}

test "a flow can't go backward, past the rack or into a part" {
  expect Flow.of(1, [1, 2]) is not none
  expect Flow.of(1, [1, 1]) is none and Flow.of(1, [1, 3]) is none
  expect Flow.of(2, [1, 2, 3]) is none and Flow.of(1, [1]) is none
}

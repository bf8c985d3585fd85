import ./shirt { attach_collar, body, collar, hem, rack, set_sleeves, shirt_flow, sleeve }

fn sewing(name: Name, takes: List<Name>) -> Operation { Operation { name, seconds: 30, takes } }

test "a description becomes a flow" {
  paths = connect(
    ["sleeve", "body", "collar"],
    [
      sewing("hem", ["Sleeve "]),
      sewing("run collar", ["collar"]),
      sewing("set sleeves", ["body", "hem"]),
      sewing("attach collar", ["set sleeves", "run collar"]),
    ],
  )
  expect paths == shirt_flow()
  expect paths.inputs(set_sleeves) == [body, hem]
  expect paths.leads_to(sleeve, attach_collar) and paths.leads_to(collar, rack)
  expect not paths.leads_to(collar, set_sleeves) and not paths.leads_to(hem, sleeve)
}

test "a description has to end in one garment" {
  expect connect(["a"], []) fails :no_operations
  expect connect(["a", "A"], [sewing("x", ["a"])]) fails :repeated_name("A")
  expect connect(["a"], [sewing("a", ["a"])]) fails :repeated_name("a")
  expect connect([], [sewing("x", [])]) fails :takes_nothing("x")
  expect connect(["a"], [sewing("x", ["a", "x"])]) fails :unknown_input("x")
  expect connect(["a"], [sewing("x", ["y"]), sewing("y", ["a"])]) fails :unknown_input("y")
  expect connect(["a"], [sewing("x", ["a", "a"])]) fails :taken_twice("a")
  expect connect(["a"], [sewing("x", ["a"]), sewing("y", ["a", "x"])]) fails :taken_twice("a")
  expect connect(["a", "b"], [sewing("x", ["a"])]) fails :never_taken("b")
  expect connect(["a", "b"], [sewing("x", ["a"]), sewing("y", ["b"])]) fails :never_taken("x")
}

test "a flow can't go backward, past the rack or into a part" {
  expect Flow.of(1, [1, 2]) is not none
  expect Flow.of(1, [1, 1]) is none and Flow.of(1, [1, 3]) is none
  expect Flow.of(2, [1, 2, 3]) is none and Flow.of(1, [1]) is none
}

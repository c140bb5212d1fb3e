import ./samples { three_colors }

test "a plan comes through its form unchanged" {
  expect PlanInput(three_colors()).to_plan() == three_colors()
}

test "a half-filled form says what's missing" {
  var input = PlanInput(three_colors())
  input.printers_proofs = none
  expect input.to_plan() fails Incomplete {
    message: "Give the number of printer's proofs, from 0 to 50.",
  }

  input.add_pass()
  expect input.to_plan() fails Incomplete { message: "Name the ink of pass 4." }
  input.passes[0].drying = none
  expect input.to_plan() fails Incomplete { message: "Give the drying time of pass 1." }
  input.title = "  "
  expect input.to_plan() fails Incomplete { message: "Give the print a title." }
}

test "a new run needs a sheet for every place" {
  input = PlanInput(three_colors())
  expect input.to_run(2) == Run(three_colors(), 2)
  expect input.to_run(each(none, some(SheetCount(1)))) fails Incomplete {
    message: "An edition of 2 needs at least that many sheets.",
  }
}

test "a new pass has an id of its own" {
  var input = PlanInput(three_colors())
  _ = input.passes.remove(0)
  input.add_pass()
  expect input.passes.map(pass => pass.id) == [1, 2, 3]
}

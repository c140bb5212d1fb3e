import ./samples { three_colors }

test "a plan comes through its form unchanged" {
  expect Draft(three_colors()).to_plan() == three_colors()
}

test "a draft says what's missing" {
  var draft = Draft(three_colors())
  draft.printers_proofs = none
  expect draft.to_plan() fails Incomplete {
    message: "Give the number of printer's proofs, from 0 to 50.",
  }

  draft.add_pass()
  expect draft.to_plan() fails Incomplete { message: "Name the ink of pass 4." }
  draft.passes[0].drying = none
  expect draft.to_plan() fails Incomplete { message: "Give the drying time of pass 1." }
  draft.title = "  "
  expect draft.to_plan() fails Incomplete { message: "Give the print a title." }
}

test "a new pass has an id of its own" {
  var draft = Draft(three_colors())
  _ = draft.passes.remove(0)
  draft.add_pass()
  expect draft.passes.map(pass => pass.id) == [1, 2, 3]
}

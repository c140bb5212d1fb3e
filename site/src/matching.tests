import ./samples { pink, sheet_with, three_colors }
import ./sheet { Offset }

const study = three_colors()

test "only a sheet with every pass, in order, matches" {
  expect matches(sheet_with([0, 1, 2]), study)
  expect not matches(sheet_with([0, 1]), study)
  expect not matches(sheet_with([0, 2]), study)
  expect not matches(sheet_with([1, 0, 2]), study)
}

test "a sheet is good until a pass that it lacks is carved away" {
  expect is_good(sheet_with([]), study, 0)
  expect is_good(sheet_with([0]), study, 0)
  expect is_good(sheet_with([0]), study, 1)
  expect not is_good(sheet_with([0]), study, 2)
  expect flaws(sheet_with([0]), study, 1) == []
  expect flaws(sheet_with([2]), study, 2) == [:missed(0), :missed(1)]
}

test "any one flaw, in any pass, stops a sheet from matching" {
  pass = each(0..3)
  var trial = sheet_with([0, 1, 2])
  var slipped = sheet_with([0, 1, 2])
  var smudged = sheet_with([0, 1, 2])
  trial.impressions[pass].ink = pink
  slipped.impressions[pass].notes.offset = Offset { down: -0.51 }
  smudged.impressions[pass].notes.is_smudged = true

  expect [trial, slipped, smudged].all(sheet => not matches(sheet, study))
  expect flaws(trial, study, 3) == [:other_ink(pass)]
  expect flaws(slipped, study, 3) == [:misaligned(pass)]
  expect flaws(smudged, study, 3) == [:smudged(pass)]
}

test "a sheet that's set aside doesn't match" {
  sheet = Sheet { ..sheet_with([0, 1, 2]), is_set_aside: true }
  expect not matches(sheet, study)
  expect flaws(sheet, study, 3) == [:set_aside]
}

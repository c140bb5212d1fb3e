import ./samples { pink, sheet_with, three_colors }
import ./sheet { Offset }

const study = three_colors()

test "only a sheet with every pass, in order, matches" {
  expect matches(sheet_with([0, 1, 2]), study)
  expect not matches(sheet_with([0, 1]), study)
  expect not matches(sheet_with([0, 2]), study)
  expect not matches(sheet_with([1, 0, 2]), study)
}

test "a sheet is good until a pass that it lacks is carved away" {
  expect is_good(sheet_with([]), study, 0)
  expect is_good(sheet_with([0]), study, 0)
  expect is_good(sheet_with([0]), study, 1)
  expect not is_good(sheet_with([0]), study, 2)
  expect flaws(sheet_with([0]), study, 1) == []
  expect flaws(sheet_with([2]), study, 2) == [:missed(0), :missed(1)]
}

test "any one flaw, in any pass, stops a sheet from matching" {
  pass = each(0..3)
  var trial = sheet_with([0, 1, 2])
  var slipped = sheet_with([0, 1, 2])
  var smudged = sheet_with([0, 1, 2])
  trial.impressions[pass].ink = pink
  slipped.impressions[pass].notes.offset = Offset { down: -0.51 }
  smudged.impressions[pass].notes.is_smudged = true

  expect [trial, slipped, smudged].all(sheet => not matches(sheet, study))
  expect flaws(trial, study, 3) == [:other_ink(pass)]
  expect flaws(slipped, study, 3) == [:misaligned(pass)]
  expect flaws(smudged, study, 3) == [:smudged(pass)]
}

test "an ink is another ink if either its name or its color is" {
  var tinted = sheet_with([0, 1, 2]), renamed = sheet_with([0, 1, 2])
  tinted.impressions[1].ink.color = pink.color
  renamed.impressions[1].ink.name = pink.name
  for sheet in [tinted, renamed] {
    expect not matches(sheet, study) and flaws(sheet, study, 3) == [:other_ink(1)]
  }
}

// A card says "Good so far" if it has no flaws, while the carving check asks `is_good`.
test "a sheet shows no flaw just when it's counted as good" {
  passes: List<Size> = each([], [0], [1], [2], [0, 1], [0, 2], [1, 2], [0, 1, 2])
  var sheet = sheet_with(passes)
  sheet.is_set_aside = each(false, true)
  if edit sheet.impressions.get(each(0..4)) is some(layer) { layer.notes.is_smudged = true }
  for surface in (passes.last() else 0)..3 {
    expect flaws(sheet, study, surface).is_empty() == is_good(sheet, study, surface)
  }

  expect flaws(sheet, study, 3).is_empty() == matches(sheet, study)
}

test "a sheet that's set aside doesn't match" {
  sheet = Sheet { ..sheet_with([0, 1, 2]), is_set_aside: true }
  expect not matches(sheet, study)
  expect flaws(sheet, study, 3) == [:set_aside]
}

import ./samples { impression, monday, red, sheet_with, yellow }

test "an offset is measured along the diagonal, and the tolerance itself is allowed" {
  expect Offset { right: 0.3, down: -0.4 }.is_within(0.5)
  expect not Offset { right: 0.4, down: 0.4 }.is_within(0.5)
  expect Offset { right: -0.3, down: 0.4 }.distance() == 0.5
  expect Offset { right: 0.5, down: 0.01 }.distance() == 0.51
}

test "the distance that's shown agrees with the tolerance" (offset: Offset, tolerance: Tolerance) {
  expect offset.is_within(tolerance) == (offset.distance() <= tolerance)
}

test "ink is wet until its drying time is up" {
  expect sheet_with([0]).is_wet(monday + 119m)
  expect not sheet_with([0]).is_wet(monday + 2h)
  expect not sheet_with([]).is_wet(monday)
}

test "marking ink dry records how long it took" {
  var layer = impression(0, yellow)
  layer.mark_dry(monday + 5h)
  expect layer.notes.drying == 2
  layer.mark_dry(monday + 95m)
  expect layer.notes.drying == 1.5
}

test "marking ink dry leaves its smudge and its offset" {
  var layer = impression(0, yellow, Offset { right: 2 })
  layer.notes.is_smudged = true
  layer.mark_dry(monday + 1h)
  expect layer.notes == Notes { offset: Offset { right: 2 }, is_smudged: true, drying: 1 }
}

test "ink that's marked dry is dry, whatever the clock says" (layer: Impression, now: Moment) {
  var marked = copy layer
  marked.mark_dry(now)
  expect not marked.is_wet(now)
}

test "ink that's marked dry a microsecond short of its time is dry" {
  var layer = impression(0, yellow)
  layer.printed_at = monday + 1us
  layer.mark_dry(monday + 2h)
  expect not layer.is_wet(monday + 2h)
}

test "the worst offset is the longest" {
  impressions = [
    impression(0, yellow, Offset { right: -0.3, down: -0.3 }),
    impression(1, red, Offset { right: 0.4 }),
  ]
  expect Sheet { number: 1, impressions }.worst_offset().distance() == 0.43
  expect sheet_with([]).worst_offset().distance() == 0
}

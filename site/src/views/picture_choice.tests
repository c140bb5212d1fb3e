import test_tabs { becomes_true, css, open_tab }

with test_tabs

const dark_left: [u8] = embed "samples/dark_left.png"

test "a publisher's own picture is printed where it's dark, and is saved" {
  tab = open_tab("/")
  tab.click("Edit plan")
  tab.add_file("sketch.png", "image/png", dark_left)
  tab.type(css("dialog input[type=file]"), "sketch.png")
  expect becomes_true(5s, () => tab.attribute("Your own…", "aria-pressed") == "true")
  tab.click("Save the plan")
  tab.reload()

  // The last pass covers the left half of the frame, which is 200 wide.
  outline = tab.attribute(css("#surface-4 path:last-child"), "d") else ""
  numbers = outline.replace("M", "").replace("Z", "").words().list().filter_map(it => it.to_float())
  across = numbers.chunks(2).map(point => point[0].round().to_int_clamped(-999, 999))
  expect across.min() == 0 and across.max() is some(96..=102)
}

test "a file that isn't a picture is turned down" {
  tab = open_tab("/")
  tab.click("Edit plan")
  tab.add_file("notes.png", "image/png", "not a picture")
  tab.type(css("dialog input[type=file]"), "notes.png")
  expect becomes_true(5s, () => tab.has_text(css("dialog"), "couldn't be read as a picture"))
  expect tab.attribute("Heron", "aria-pressed") == "true"
}

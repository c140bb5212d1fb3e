fn shaded(is_dark: fn(Int, Int) -> Bool) -> Shading {
  List.filled_by(columns * rows, at => if is_dark(at % columns, at / columns) {
    u8(200)
  } else {
    0
  })
}

test "a contour runs halfway between the dark samples and the light ones" {
  square = shaded((x, y) => 10 <= x <= 11 and 20 <= y <= 21)
  points = contours(square, 100).replace("M", "").replace("Z", "").words().list()
  expect points.size == 16
  expect Set.of(points) == Set.of("19.0 20.0 22.0 23.0 39.0 40.0 42.0 43.0".words().list())
  expect contours(square, 200) == ""
}

test "a ring has two contours, and a speck has none" {
  ring = shaded((x, y) => 25 < (x - 50) * (x - 50) + (y - 40) * (y - 40) < 100 or (x, y) == (3, 3))
  expect contours(ring, 100).split('Z').list().size == 3
}

test "what's transparent is paper, and a dull picture gets its full range" {
  pixels = List.filled_by(columns * rows, at => at).flat_map(at => {
    if at < 4000 { [u8(0), 0, 0, 0] } else { [u8(200), 200, 200, 255] }
  })

  shading = from_pixels(pixels) else panic("that's a whole picture")
  expect (shading[0], shading[5000]) == (0, 255)
  expect from_pixels([]) is none
}

// Turns a publisher's own picture into shapes, by drawing contours around its darker parts.
import ./shapes { Shape, darkest, point, whole_frame }

// The samples are two units apart, and reach the edges of the frame.
pub const columns = 101
pub const rows = 81

// How dark the picture is at each sample, row by row.
pub type Shading = List<u8> where it.size == columns * rows

data Spot { x: Int, y: Int }

// Where a contour passes between two neighboring samples.
data Crossing { dark: Spot, light: Spot }

// Makes a shading from a canvas's red, green, blue and alpha, with its contrast stretched to fit.
pub fn from_pixels(pixels: [u8]) -> Shading? {
  var darkness = List<Int>()
  for pixel in pixels.chunks(4) {
    [red, green, blue, alpha] = pixel else return none
    brightness = (3 * Int(red) + 6 * Int(green) + Int(blue)) / 10
    darkness.push((255 - brightness) * alpha / 255)
  }

  // The ends are left out, so that a few specks don't set the range.
  sorted = darkness.sorted()
  (low, high) = (try sorted.get(sorted.size / 50), try sorted.get(sorted.size * 49 / 50))
  Shading.of(darkness.map(it => u8(((it - low) * 255 / max(1, high - low)).clamp(0, 255))))
}

pub fn draw(shading: Shading) -> List<Shape> {
  var stack = [Shape { tone: 0, outline: whole_frame }].list()
  for tone in 1..=darkest {
    stack.push(Shape { tone, outline: contours(shading, tone * 255 / (darkest + 1)) })
  }

  stack
}

// Outlines whatever is darker than `level`.
fn contours(shading: Shading, level: Int) -> Text {
  var next = links(shading, level), outline = ""
  for start in next.keys() {
    var points = List<Text>(), at = start
    while next.swap_remove(at) is some(following) {
      points.push(place_of(at, shading, level))
      at = following
    }

    // Nobody would cut around a speck.
    if points.size > 6 { outline.add("M{points.join(" ")}Z") }
  }

  outline
}

// This is marching squares. In each square of four samples, it links every crossing out of the dark
// to the next one back in, going clockwise. The links join up into loops that all keep the dark on
// the same side, so a loop inside another is drawn as a hole.
fn links(shading: Shading, level: Int) -> Map<Crossing, Crossing> {
  var next = Map<Crossing, Crossing>()
  for y in -1..rows {
    for x in -1..columns {
      corners = [
        Spot { x, y },
        Spot { x: x + 1, y },
        Spot { x: x + 1, y: y + 1 },
        Spot { x, y: y + 1 },
      ]
      is_dark = corners.map(spot => darkness_at(shading, spot) > level)
      for from in 0..4 {
        if not is_dark[from] or is_dark[(from + 1) % 4] { continue }
        var to = from + 2
        while not is_dark[to % 4] { to += 1 }
        leaving = Crossing { dark: corners[from], light: corners[(from + 1) % 4] }
        next[leaving] = Crossing { dark: corners[to % 4], light: corners[(to - 1) % 4] }
      }
    }
  }

  next
}

// Beyond the frame it's far lighter than paper, which closes each contour along the very edge.
fn darkness_at(shading: Shading, spot: Spot) -> Int {
  is_inside = 0 <= spot.x < columns and 0 <= spot.y < rows
  if is_inside { shading[spot.y * columns + spot.x] } else { -100_000 }
}

fn place_of(crossing: Crossing, shading: Shading, level: Int) -> Text {
  (dark, light) = (crossing.dark, crossing.light)
  (high, low) = (darkness_at(shading, dark), darkness_at(shading, light))
  part = F64(high - level) / F64(high - low)
  (x, y) = (F64(dark.x) + part * F64(light.x - dark.x), F64(dark.y) + part * F64(light.y - dark.y))
  point(max(0.0, 2.0 * x), max(0.0, 2.0 * y))
}

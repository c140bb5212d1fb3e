// A picture is a stack of flat shapes, in a frame that's 200 wide and 160 high. Each shape has a
// tone, which says how long that part of the block stays uncut.

pub const darkest = 12

// A tone of 0 is bare paper, and the darkest is printed by every pass.
pub type Tone = Int where 0 <= it <= darkest

// `outline` is an SVG path. A later shape covers an earlier one.
pub data Shape { tone: Tone, outline: Text }

pub const whole_frame = "M0 0H200V160H0Z"

// How many of a plan's passes print this shape. They're always the first ones, since what has been
// cut away can't be put back.
pub fn Shape.passes_printed(self, pass_count: Size) -> Int {
  (@tone * pass_count).ceil_div(darkest)
}

pub fn point(x: F64, y: F64) -> Text { "{x.to_fixed(1)} {y.to_fixed(1)}" }

pub fn disc(x: F64, y: F64, radius: F64) -> Text {
  "M{point(x - radius, y)}a.1 .1 0 0 1 {point(2.0 * radius, 0.0)}a.1 .1 0 0 1 {point(-2.0 * radius, 0.0)}Z"
}

// The mark that a gouge leaves, which is pointed at both ends. It runs from (x, y) by (dx, dy), and
// `bend` bows it to one side.
pub fn cut(x: F64, y: F64, dx: F64, dy: F64, width: F64, bend: F64 = 0.0) -> Text {
  length = (dx * dx + dy * dy).sqrt()
  (across_x, across_y) = (-dy / length, dx / length)
  (middle_x, middle_y) = (x + dx / 2.0 + across_x * bend, y + dy / 2.0 + across_y * bend)
  out = point(middle_x + across_x * width, middle_y + across_y * width)
  back = point(middle_x - across_x * width, middle_y - across_y * width)
  "M{point(x, y)}Q{out} {point(x + dx, y + dy)}Q{back} {point(x, y)}Z"
}

// A number from `low` to `high` that looks random, and is always the same for the same seed.
pub fn vary(seed: Int, low: F64, high: F64) -> F64 {
  wave = (F64(seed) * 12.9898).sin() * 43758.5453
  low + (wave - wave.floor()) * (high - low)
}

// Joins several marks into one outline.
pub fn marks(count: Size, mark: fn(Size) -> Text) -> Text { List.filled_by(count, mark).join("") }

test "bare paper is never printed, and the darkest tone always is" {
  pass_count = each(2..=12)
  expect Shape { tone: 0, outline: "" }.passes_printed(pass_count) == 0
  expect Shape { tone: 1, outline: "" }.passes_printed(pass_count) == 1
  expect Shape { tone: 12, outline: "" }.passes_printed(pass_count) == pass_count
}

expect cut(0.0, 0.0, 10.0, 0.0, 2.0) == "M0.0 0.0Q5.0 2.0 10.0 0.0Q5.0 -2.0 0.0 0.0Z"

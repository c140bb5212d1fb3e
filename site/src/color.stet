// The color of an ink, as the screen shows it.
import codec
import colors
import json { Json }

pub data Color is Json { red: u8, green: u8, blue: u8 }

// Makes a color from a number such as 0xe8a33d.
pub fn Color.new(rgb: u32) -> Color {
  Color { red: u8.wrap(rgb >> 16), green: u8.wrap(rgb >> 8), blue: u8.wrap(rgb) }
}

// Reads a color as a color field gives it, such as "#e8a33d".
pub fn Color.from_hex(text: Str) -> Color? {
  bytes = try codec.from_hex(try text.strip_prefix("#"))
  [red, green, blue] = bytes else return none
  Color { red, green, blue }
}

pub fn Color.hex(self) -> Text { "#{codec.hex([@red, @green, @blue])}" }

// A style or an SVG attribute takes a color only as one of std's, and never as text.
pub fn Color.css(self) -> colors.Color { colors.rgb(@red, @green, @blue) }

pub fn Color.darker(self) -> Color {
  Color { red: @red / 3 * 2, green: @green / 3 * 2, blue: @blue / 3 * 2 }
}

expect Color(0x0a80ff).hex() == "#0a80ff"
expect Color.from_hex("#0a80") is none

test "a color reads back from its hex" (color: Color) {
  expect Color.from_hex(color.hex()) == color
}

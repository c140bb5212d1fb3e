// A heron in the shallows, at sunset.
import ./shapes { Shape, cut, disc, marks, vary, whole_frame }

const body = "M104 46L123 41Q128 36 133 40L149 37L135 44Q137 50 132 57Q128 64 136 69Q152 70 162 86"
  + "Q169 98 175 111L163 106L165 113Q150 108 138 99Q128 92 126 81L121 88Q119 72 123 62"
  + "Q125 55 128 50Q127 47 123 46.5Z"

const legs = "M142 100h3l2 20l-2 23h-2l1.5-23ZM149 104h3l4 16l1 22h-2l-1.5-21Z"

pub fn draw() -> List<Shape> { sky() + water() + bank() + bird() }

fn sky() -> List<Shape> {
  [
    Shape { tone: 4, outline: whole_frame },
    Shape { tone: 2, outline: disc(68.0, 68.0, 37.0) + marks(34, ray) },
    Shape { tone: 0, outline: disc(68.0, 68.0, 24.0) },
    Shape { tone: 3, outline: cut(28.0, 70.0, 52.0, 0.0, 2.4) + cut(56.0, 76.0, 48.0, 0.0, 2.0) },
    Shape { tone: 5, outline: "M0 88Q18 72 36 82T78 88T128 80T200 70V100H0Z" },
    Shape { tone: 8, outline: "M0 100V92Q20 84 52 100ZM92 100Q120 90 150 92T200 82V100Z" },
  ]
}

fn ray(at: Size) -> Text {
  angle = F64(at) * 0.1848
  (x, y) = (angle.cos(), angle.sin())
  (start, length) = (vary(at, 36.0, 46.0), vary(at + 50, 36.0, 105.0))
  cut(68.0 + x * start, 68.0 + y * start, x * length, y * length, vary(at + 99, 2.5, 6.0))
}

fn water() -> List<Shape> {
  [
    Shape { tone: 6, outline: "M0 100H200V160H0Z" },
    Shape { tone: 4, outline: marks(26, at => ripple(at, -20.0, 190.0, 103.0, 140.0)) },
    Shape { tone: 9, outline: marks(22, at => ripple(at + 40, -10.0, 190.0, 118.0, 152.0)) },
    Shape { tone: 1, outline: marks(9, at => glint(at, 27.0)) },
    Shape { tone: 0, outline: marks(7, at => glint(at, 13.0)) },
  ]
}

fn ripple(seed: Int, left: F64, right: F64, top: F64, bottom: F64) -> Text {
  (x, y) = (vary(seed, left, right), vary(seed + 200, top, bottom))
  cut(x, y, vary(seed + 400, 18.0, 44.0), 0.0, vary(seed + 600, 1.2, 2.2))
}

fn glint(at: Size, reach: F64) -> Text {
  half = reach * (1.0 - F64(at) * 0.08)
  cut(68.0 - half + vary(at, -6.0, 6.0), 103.0 + F64(at) * 4.6, 2.0 * half, 0.0, 2.6)
}

fn bank() -> List<Shape> {
  [
    Shape { tone: 9, outline: "M0 160V144Q30 138 70 152Q130 138 200 140V160Z" },
    Shape { tone: 8, outline: marks(9, at => reed(at + 30, 2.0, 44.0)) },
    Shape { tone: 11, outline: marks(10, at => reed(at, -2.0, 30.0)) },
    Shape { tone: 10, outline: marks(7, at => reed(at + 70, 182.0, 202.0)) },
    Shape { tone: 12, outline: "M0 160V152Q40 148 76 160ZM104 160Q150 146 200 150V160Z" },
  ]
}

fn reed(seed: Int, left: F64, right: F64) -> Text {
  (lean, height) = (vary(seed + 7, -9.0, 13.0), vary(seed + 300, 38.0, 92.0))
  cut(vary(seed, left, right), 168.0, lean, -height, 2.2, bend: -lean / 2.0)
}

fn bird() -> List<Shape> {
  [
    Shape { tone: 12, outline: body + legs },
    Shape { tone: 7, outline: marks(5, feather) },
    Shape {
      tone: 0,
      outline: disc(127.5, 42.5, 1.1) + cut(128.5, 53.0, -4.0, 25.0, 1.6, bend: 4.0),
    },
  ]
}

fn feather(at: Size) -> Text {
  step = F64(at)
  cut(
    139.0 - step * 1.8,
    74.0 + step * 3.6,
    26.0 - step * 1.6,
    24.0 - step * 2.2,
    1.5,
    bend: step * 2.0 - 6.0,
  )
}

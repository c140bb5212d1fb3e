// A lighthouse above a sea of scalloped waves.
import ./shapes { Shape, cut, disc, marks, vary, whole_frame }

const rock = "M14 126L24 104L38 99L44 94H78L88 103L99 108L110 126Z"
const tower = "M49 96L54 46H68L73 96Z"
const stripes = "M52.9 57H69.1L70.2 68H51.8ZM50.8 78H71.2L72.3 89H49.7Z"
const lantern = "M50 47V43H54V32H51L61 22L71 32H68V43H72V47Z"

pub fn draw() -> List<Shape> { sky() + lighthouse() + boat() + sea() }

fn sky() -> List<Shape> {
  [
    Shape { tone: 8, outline: whole_frame },
    Shape { tone: 5, outline: marks(30, cloud) + "M61 37L200 -2V84ZM61 37L0 16V60Z" },
    Shape { tone: 2, outline: "M61 37L200 14V64ZM61 37L0 26V49Z" },
    Shape { tone: 0, outline: marks(5, at => cut(76.0, 37.0, 130.0, F64(at) * 9.0 - 16.0, 1.8)) },
    Shape {
      tone: 1,
      outline: marks(12, at => disc(vary(at, 4.0, 150.0), vary(at + 20, 3.0, 15.0), 0.9)),
    },
  ]
}

fn cloud(at: Size) -> Text {
  cut(vary(at, -20.0, 190.0), vary(at + 90, 62.0, 108.0), vary(at + 40, 24.0, 56.0), 0.0, 2.2)
}

fn lighthouse() -> List<Shape> {
  [
    Shape { tone: 12, outline: rock + lantern },
    Shape {
      tone: 7,
      outline: marks(
        7,
        at => cut(32.0 + F64(at) * 8.0, vary(at, 99.0, 105.0), F64(at) * 2.5 - 7.0, 14.0, 1.6),
      ),
    },
    Shape { tone: 0, outline: tower + "M56.5 33H65.5V42H56.5Z" },
    Shape { tone: 11, outline: stripes },
  ]
}

fn boat() -> List<Shape> {
  [
    Shape { tone: 0, outline: "M156 70Q170 86 172 102H156Z" },
    Shape { tone: 3, outline: "M154 75Q143 88 139 102H154Z" },
    Shape { tone: 10, outline: "M136 104H176L169 114H142ZM154 66H156V104H154Z" },
  ]
}

// Each row of waves is drawn over the one behind it, as rings that get smaller.
fn sea() -> List<Shape> {
  var waves = List<Shape>()
  for row in 0..6 {
    for (radius, tone) in rings {
      (left, y) = (F64(row % 2) * 17.0, 126.0 + F64(row) * 9.0)
      waves.push(Shape { tone, outline: marks(7, at => disc(left + F64(at) * 34.0, y, radius)) })
    }
  }

  waves
}

const rings: List<(F64, shapes.Tone)> = [(18.0, 0), (16.6, 12), (13.0, 6), (10.5, 9), (6.5, 4)]

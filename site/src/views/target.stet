// A registration target, on which a click notes where a pass landed. The fields beside it do the
// same by the keys.
import ../plan { Millimeters, Tolerance }
import ../sheet { Impression, Offset, Shift }

// The drawing runs from -50 to 50, and the ring that marks the tolerance has this radius.
const ring = 20.0

pub view Target(impression: Impression, tolerance: Tolerance, on.aim: Offset) {
  // A tolerance of nothing still needs a scale to draw by.
  live hundredths_per_unit = F64(max(tolerance.units, 10)) / ring

  fn aim(x: F64, y: F64) {
    on.aim(Offset {
      right: shift_at(x, @hundredths_per_unit),
      down: shift_at(y, @hundredths_per_unit),
    })
  }

  (offset, ink) = (impression.notes.offset, impression.ink.color)

  <svg
    class="target"
    viewBox="-50 -50 100 100"
    role="presentation"
    on.click={aim(event.x / event.width, event.y / event.height)}
  >
    <circle class="allowed" r={F64(tolerance.units) / @hundredths_per_unit}/>
    <path d="M-50 0H50M0 -50V50"/>
    <circle
      class="landed"
      r="5"
      cx={place_of(offset.right, @hundredths_per_unit)}
      cy={place_of(offset.down, @hundredths_per_unit)}
      fill="{ink.css()}"
    />
  </svg>
}

// A click is rounded to a twentieth of a millimeter.
fn shift_at(fraction: F64, hundredths_per_unit: F64) -> Shift {
  twentieths = ((fraction - 0.5) * 100.0 * hundredths_per_unit / 5.0).round()
  Millimeters.units(5 * twentieths.to_int_clamped(-400, 400))
}

// A pass that's far off is drawn at the edge.
fn place_of(shift: Shift, hundredths_per_unit: F64) -> F64 {
  (F64(shift.units) / hundredths_per_unit).clamp(-45.0, 45.0)
}

// Draws sheets, the block and the design.
import ../color { Color }
import ../plan { Pass }
import ../sheet { Impression, Sheet }
import ./picture { Picture }
import ./shapes { cut, marks, vary }

// A millimeter would be too small to see on a card, so offsets are drawn larger than life.
const units_per_mm = 3.0

const paper = Color(0xfdf9ef)

// Defines a mask for each pass, of the part of the block that's still standing. `Print` and `Block`
// use these, so the page draws this once.
pub view Surfaces(picture: Picture, pass_count: Size) {
  live shapes = picture.shapes()

  <svg class="surfaces" aria-hidden="true">
    for pass in 0..pass_count {
      <mask id="surface-{pass}">
        for at, shape in @shapes key at {
          is_standing = pass < shape.passes_printed(pass_count)
          <path d={shape.outline} fill={if is_standing { "white" } else { "black" }}/>
        }
      </mask>
    }
  </svg>
}

// A sheet as it really is, with each of its passes in the ink that it got, and where it landed.
pub view Print(sheet: Sheet) {
  <svg class="print" viewBox="-12 -12 224 190" aria-hidden="true">
    for impression in sheet.impressions {
      <Layer impression={impression}/>
    }
    for impression in sheet.impressions if impression.notes.is_smudged {
      <Thumbprint impression={impression} seed={sheet.number * 13 + impression.pass}/>
    }
  </svg>
}

view Layer(impression: Impression) {
  (offset, ink) = (impression.notes.offset, impression.ink.color)
  (x, y) =
    (F64(offset.right.units) * units_per_mm / 100.0, F64(offset.down.units) * units_per_mm / 100.0)

  <g class="layer" transform="translate({x} {y})" fill="{ink.css()}">
    <rect width="200" height="160" mask="url(#surface-{impression.pass})"/>
  </g>
}

// A smudge is drawn at the edge of the picture, where later passes wouldn't hide it.
view Thumbprint(impression: Impression, seed: Int) {
  ink = impression.ink.color

  <g
    class="thumbprint"
    transform="translate({vary(seed, 20.0, 70.0)} 156) rotate({vary(seed + 1, 20.0, 70.0)})"
    stroke="{ink.css()}"
  >
    for ring in 1..=6 {
      <ellipse rx={ring * 3} ry={ring * 4}/>
    }
  </g>
}

// The block with its ink on. It's the mirror image of what it prints.
pub view Block(pass: Size, ink: Color) {
  <svg class="block" viewBox="-8 -8 216 176" aria-hidden="true">
    <path class="gouges" d={marks(150, gouge)}/>
    <g class="inked" transform="matrix(-1 0 0 1 200 0)" fill="{ink.css()}">
      <rect width="200" height="160" mask="url(#surface-{pass})"/>
    </g>
  </svg>
}

fn gouge(at: Size) -> Text {
  cut(vary(at, -10.0, 190.0), vary(at + 500, 0.0, 170.0), 26.0, vary(at + 900, -16.0, -8.0), 2.6)
}

// What a perfect sheet would look like after the first `printed` passes.
pub view Design(picture: Picture, passes: List<Pass>, printed: Size) {
  live shapes = picture.shapes()

  <div class="design">
    <svg viewBox="0 0 200 160" aria-hidden="true">
      for at, shape in @shapes key at {
        depth = min(printed, shape.passes_printed(passes.size))
        ink = if depth == 0 { paper } else { passes[depth - 1].ink.color }
        <path d={shape.outline} fill="{ink.css()}"/>
      }
    </svg>
  </div>
}

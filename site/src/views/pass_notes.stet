// The fields for what was noted about one pass on one sheet.
import locale
import ../color { Color }
import ../project { Project }
import ../sheet { Impression, InkNote, Note, Offset }
import ../studio
import ../words
import ./target { Target }

pub view PassNotes(project: Project, number: Int, impression: Impression) {
  live notes = impression.notes
  live tolerance = project.run.plan.tolerance

  fn note(entered: Note) {
    studio.attempt(project, :note(number, impression.pass, entered))
  }

  fn align(offset: Offset) {
    if not project.run.is_numbered() { note(:offset(offset)) }
  }

  <div class="alignment">
    <Target impression={impression} tolerance={@tolerance} on.aim={align(value)}/>
    <label>
      "Right, mm"
      <input title={words.shift_rule} value={@notes.offset.right} on.change={note(:right(value))}/>
    </label>
    <label>
      "Down, mm"
      <input title={words.shift_rule} value={@notes.offset.down} on.change={note(:down(value))}/>
    </label>
    <p id="distance" class={if @notes.offset.is_within(@tolerance) { "muted" } else { "danger" }}>
      "{@notes.offset.distance()} mm off the marks. The limit is {@tolerance} mm."
    </p>
  </div>
  <div class="pair">
    <label>
      "Drying time, hours"
      <input
        inputmode="decimal"
        title={words.drying_rule}
        value={@notes.drying}
        on.change={note(:drying(value))}
      />
    </label>
    <label class="smudged">
      <input type="checkbox" checked={@notes.is_smudged} on.change={note(:smudged(checked))}/>
      "Smudged"
    </label>
  </div>
  <p id="times" class="muted">
    if impression.is_wet(studio.now) { "Dry by " } else { "Dry since " }
    {locale.date_time(impression.dry_at())}
  </p>
  if impression.pass == project.run.surface {
    <InkFields project={project} number={number} impression={impression}/>
  }
}

// A sheet can be printed in a trial ink, which makes it a variant.
view InkFields(project: Project, number: Int, impression: Impression) {
  live planned = project.run.plan.passes[impression.pass].ink

  fn change(entered: InkNote) {
    studio.attempt(project, :change_ink(number, impression.pass, entered))
  }

  <div class="ink">
    <label>
      "Ink used"
      <input
        maxlength="40"
        value={impression.ink.name}
        on.change={if not value.is_blank() { change(:name(value.trim())) }}
      />
    </label>
    <input
      type="color"
      aria-label="Color of the ink used"
      value={impression.ink.color.hex()}
      on.change={if Color.from_hex(value) is some(color) { change(:color(color)) }}
    />
  </div>
  <button class="link" disabled={impression.ink == @planned} on.click={change(:ink(@planned))}>
    "It was the planned {@planned.name}"
  </button>
}

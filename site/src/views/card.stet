import icons { Icon }
import ../art/drawing { Print }
import ../matching
import ../run { Run }
import ../sheet { Sheet }
import ../studio
import ../words

// A sheet on its line, with its mark or what it's kept for, its first flaw and the time that it
// still needs to dry.
pub view Card(sheet: Sheet, run: Run, mark: Text?, is_chosen: Bool, on.open) {
  live flaw = matching.flaws(sheet, run.plan, run.passes_due()).first()

  <div id="sheet-{sheet.number}" class="sheet-card" class.chosen={is_chosen} on.click={on.open()}>
    <Print sheet={sheet}/>
    <span class="caption">
      // The keys reach the card by this button, whose click bubbles up.
      <button type="button" class="plain sheet-number" aria-label="Open sheet {sheet.number}">
        "{sheet.number}"
      </button>
      if sheet.is_wet(studio.now) and sheet.impressions.last() is some(top) {
        <span class="wet">
          <Icon name={icons.droplet}/>
          <span class="sr-only">"Wet for "</span>
          {words.time_left(top.dry_at() - studio.now)}
        </span>
      }
    </span>
    if mark is some(text) {
      <span class="mark">{text}</span>
    } else if not run.is_numbered() and sheet.purpose() is some(purpose) {
      <span class="kept">"Kept: {words.purpose_label(purpose)}"</span>
    }
    if @flaw is some(flaw) { <span class="flaw">{words.flaw_label(flaw)}</span> }
  </div>
}

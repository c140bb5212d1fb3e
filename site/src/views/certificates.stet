// A numbered run's certificates, all of them or one. Just those that are shown are printed.
import icons { Icon }
import locale
import ../art/drawing { Print }
import ../certificate { Certificate }
import ../plan { Plan }
import ../run { Run }
import ../words
import ./swatch { Swatch }

// This is no sheet's number.
const every_sheet = 0

// How much text has room on the page at its full size, in letters of the small print.
const room_for_text = 700

pub view Certificates(run: Run) {
  var chosen = every_sheet

  live all = certificate.all(run)
  live shown = @all.filter(it => @chosen == every_sheet or it.print.sheet.number == @chosen)

  if @all.is_empty() {
    <p class="empty">"No sheet has a mark, so there are no certificates."</p>
    return
  }

  <div class="certificates">
    <div class="row on-bench screen-only">
      <select aria-label="Certificates to show" value={edit @chosen}>
        <option value={every_sheet}>"All certificates"</option>
        for it in @all key it.print.sheet.number {
          <option value={it.print.sheet.number}>
            "{it.print.mark()}, sheet {it.print.sheet.number}"
          </option>
        }
      </select>
      <button class="primary end" on.click={Window.print()}>
        <Icon name={icons.printer}/>
        if @shown.size == 1 {
          "Print this certificate"
        } else {
          "Print all {@shown.size} certificates"
        }
      </button>
    </div>
    for it in @shown key it.print.sheet.number { <CertificatePage it={it} plan={run.plan}/> }
  </div>
}

view CertificatePage(it: Certificate, plan: Plan) {
  <article class="certificate light" style.font-size="{text_scale(plan) * 10.5}pt">
    <header>
      <p class="kicker">"Certificate of authenticity"</p>
      <h2>{plan.title}</h2>
      <p class="artist">{plan.artist}</p>
    </header>
    <div class="picture"><Print sheet={it.print.sheet}/></div>
    <p class="impression">
      <b class="pencil">{it.print.mark()}</b>
      <small>"Sheet {it.print.sheet.number}"</small>
    </p>
    <div class="facts">
      <section>
        <h3>"A reduction print"</h3>
        <dl>
          <dt>"Inks"</dt>
          <dd>
            <ol class="inks">
              for at, pass in plan.passes key at {
                <li><Swatch color={pass.ink.color}/>{pass.ink.name}</li>
              }
            </ol>
          </dd>
          for (label, text) in words.details(plan) key label { <dt>{label}</dt><dd>{text}</dd> }
          <dt>"Numbered"</dt>
          <dd>{locale.moment_date(it.numbered_at, :long)}</dd>
        </dl>
      </section>
      <section>
        <h3>"Every printed sheet"</h3>
        <ul class="copies">
          for count in it.counts { <li><b>"{count.size}"</b>" {words.counted(count)}"</li> }
          <li class="total"><b>"{it.total}"</b>" in all"</li>
        </ul>
      </section>
    </div>
    <footer><span>"Artist"</span><span>"Publisher"</span></footer>
  </article>
}

// The paper and the makers can be of any length, so the type shrinks to keep them on one page. A
// letter counts for more if it's large, or in a narrow column.
fn text_scale(plan: Plan) -> F64 {
  letters = 6 * plan.title.char_count()
    + 2 * plan.artist.char_count()
    + plan.passes.sum(pass => 2 * pass.ink.name.char_count())
    + words.details(plan).sum(((_, text)) => 2 * text.char_count())
  if letters <= room_for_text { 1.0 } else { (F64(room_for_text) / F64(letters)).sqrt() }
}

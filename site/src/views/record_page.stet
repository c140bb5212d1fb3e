// The record of a run, as it's printed.
import locale
import extra/data_table { Query }
import ../art/drawing { Print }
import ../ledger
import ../plan { Series, max_sheets }
import ../record { Kind, Marked, Record }
import ../run { Run }
import ../words
import ./swatch { Swatch }

pub view RecordPage(run: Run) {
  live sorted = Record(run)
  live proofs = @sorted.marked.filter(print => print.series != :edition)

  <article class="record light">
    <Summary run={run} sorted={@sorted}/>
    <h3>"The edition"</h3>
    if @sorted.marked.is_empty() {
      <p>"No sheet matches the plan, so there's nothing to number."</p>
    }
    <Gallery id="edition" prints={@sorted.prints_in(:edition)}/>
    if not @proofs.is_empty() {
      <h3>"The proofs"</h3>
      <Gallery id="proofs" prints={@proofs}/>
    }
    if not @sorted.others.is_empty() {
      <h3>
        if run.plan.proof_count() == 0 { "Proofs and variants" } else { "Other sheets" }
      </h3>
      <div class="kinds">
        for kind in Kind.all key kind { <Pile kind={kind} sorted={@sorted}/> }
      </div>
    }
    <h3>"Every sheet"</h3>
    <Ledger run={run}/>
    if run.is_numbered() {
      <footer><span>"Artist"</span><span>"Publisher"</span><span>"Date"</span></footer>
    }
  </article>
}

view Summary(run: Run, sorted: Record) {
  plan = run.final_plan()

  <header>
    <div>
      <p class="kicker">
        if run.is_numbered() { "Record of an edition" } else { "Draft, not yet numbered" }
      </p>
      <h2>{plan.title}</h2>
      <p class="artist">{plan.artist}</p>
      <dl>
        for series in Series.all if plan.places_in(series) > 0 key series {
          <dt>{series.label}</dt>
          <dd>{words.series_size(plan, series, sorted.prints_in(series).size)}</dd>
        }
        <dt>"Other sheets"</dt>
        <dd>"{sorted.others.size} of {run.sheets.size}"</dd>
        <dt>"Alignment"</dt>
        <dd>"Every pass within {plan.tolerance} mm of the marks"</dd>
        if run.edition is some(edition) {
          <dt>"Numbered"</dt>
          <dd>{locale.moment_date(edition.numbered_at, :long)}</dd>
        }
        for (label, text) in words.details(plan) key label { <dt>{label}</dt><dd>{text}</dd> }
        <dt>"Inks, in order"</dt>
        <dd>
          <ol class="inks">
            for at, pass in plan.passes key at {
              <li><Swatch color={pass.ink.color}/>{pass.ink.name}</li>
            }
          </ol>
        </dd>
      </dl>
    </div>
    if sorted.marked.first() is some(print) { <Print sheet={print.sheet}/> }
  </header>
}

view Gallery(prints: List<Marked>, ...ul) {
  <ul class="gallery" ...>
    for print in prints key print.sheet.number {
      <li>
        <div class="mounted">
          <Print sheet={print.sheet}/><b class="pencil">{print.mark()}</b>
        </div>
        <small>"Sheet {print.sheet.number}"</small>
      </li>
    }
  </ul>
}

view Pile(kind: Kind, sorted: Record) {
  sheets = sorted.sheets_of(kind)

  if sheets.is_empty() { return }

  <section id="pile-{kind.name}">
    <h4>{kind.label}</h4>
    <p>{kind.meaning}</p>
    <ul class="gallery">
      for sheet in sheets {
        <li><Print sheet={sheet}/><small>"Sheet {sheet.number}"</small></li>
      }
    </ul>
  </section>
}

view Ledger(run: Run) {
  live columns = [
    data_table.column("mark", "Number", sortable: false),
    data_table.column("sheet", "Sheet", sortable: false, numeric: true),
    data_table.column("inks", "Inks", sortable: false),
    data_table.column("worst_offset", "Worst alignment, mm", sortable: false, numeric: true),
    data_table.column("drying", "Drying, hours", sortable: false, numeric: true),
    data_table.column("notes", "Notes", sortable: false),
  ]

  // A record has all its rows on one page, and always in the same order.
  live table = data_table.table(ledger.rows(run), row => "{row.sheet}", @columns, Query {
    page_size: max_sheets,
  })

  <data_table.Table table={@table} label="Every sheet" class="ledger">
    view cell(row, field) {
      if field == "inks" and run.sheet(row.sheet) is some(sheet) {
        <span class="dots">
          for impression in sheet.impressions { <Swatch color={impression.ink.color}/> }
          <span class="sr-only">{row.inks}</span>
        </span>
      } else {
        {@table.cell_text(row, field)}
      }
    }
  </data_table.Table>
}

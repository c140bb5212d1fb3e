.certificates { max-width: 204mm; margin-inline: auto; }
select { width: auto; }

/* With a printer's margins, this fits both A4, which is narrower, and Letter, which is shorter. */
.certificate {
  --rule: #8a7550;
  display: flex;
  flex-direction: column;
  gap: 4mm;
  max-width: 180mm;
  min-height: 240mm;
  margin-inline: auto;
  padding: 10mm 11mm 8mm;
  border: 4px double var(--rule);
  background: white;
  color: #29241e;
  font-family: var(--font-heading);
  line-height: 1.35;
  overflow-wrap: anywhere;
  print-color-adjust: exact;
}

p, h2, h3, dl, dt, dd, ul, ol, li { margin: 0; }
ul, ol { padding: 0; list-style: none; }

header, .impression { text-align: center; }
.kicker, h3 { color: #6f5c39; font: 600 8.5pt var(--font-heading); letter-spacing: 0.2em; text-transform: uppercase; }
.kicker { margin-bottom: 3mm; font-size: 10pt; }
h2 { font: 700 2.4em/1.1 var(--font-heading); }
.artist { margin-top: 1mm; font-size: 1.35em; font-style: italic; }

/* The picture takes the height that the words leave. */
.picture { position: relative; flex: 1; min-height: 35mm; }
.picture :global(.print) { position: absolute; inset: 0; width: auto; max-width: 100%; height: 100%; margin: auto; border: 1px solid #e2d9c3; box-shadow: none; }

.pencil { display: block; font: italic 22pt/1.1 var(--font-heading); }
small, dt, footer { color: #6b6258; }
small { font-size: 9pt; }

.facts { display: grid; grid-template-columns: minmax(0, 1fr) 52mm; gap: 4mm 9mm; }
h3 { margin-bottom: 2mm; padding-bottom: 1mm; border-bottom: 1px solid var(--rule); }

dl { display: grid; grid-template-columns: max-content minmax(0, 1fr); gap: 0.3em 1.2em; }
dt { font-size: inherit; font-weight: 400; }

.inks { display: flex; flex-wrap: wrap; gap: 0 0.9em; }
.inks li { display: flex; align-items: center; gap: 0.35em; }
.inks :global(.swatch) { width: 0.8em; height: 0.8em; }

.copies { font-size: 10.5pt; }
.copies b { display: inline-block; min-width: 1.6em; margin-inline-end: 0.3em; text-align: end; }
.total { margin-top: 1mm; padding-top: 1mm; border-top: 1px solid #d9cfba; font-weight: 700; }

footer { display: flex; gap: 14mm; margin-top: 13mm; font-size: 9pt; text-align: center; }
footer span { flex: 1; padding-top: 1mm; border-top: 1px solid #29241e; }

@media screen {
  .certificate { margin-block: calc(10mm + 1.25rem) 26mm; box-shadow: 0 0 0 10mm white, 0 2px 6px 10mm #3c2d1433; }
}

@media screen and (width < 52rem) {
  .certificate { min-height: 0; margin-block: 1rem; padding: 1.5rem 1rem; box-shadow: var(--paper-shadow); }
  .picture { flex: none; aspect-ratio: 224 / 190; }
  .facts { grid-template-columns: minmax(0, 1fr); }
}

@media print {
  .certificate + .certificate { break-before: page; }

  /* With a filter, Chromium prints one image and not one for each pass, in half the time. */
  .picture :global(.print) { filter: saturate(1); }
}

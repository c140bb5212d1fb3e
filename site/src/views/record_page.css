.record { padding: clamp(1rem, 4vw, 3rem); background: white; color: #29241e; box-shadow: var(--paper-shadow); }

header { display: grid; grid-template-columns: minmax(0, 1fr) minmax(0, 38%); align-items: start; gap: 2rem; overflow-wrap: anywhere; }
header p { margin: 0; }
.kicker { color: var(--muted-foreground); font-size: 0.75rem; font-weight: 600; letter-spacing: 0.1em; text-transform: uppercase; }
h2 { margin: 0.3rem 0 0; font: 700 2.4rem/1.1 var(--font-heading); }
.artist { font: italic 1.25rem var(--font-heading); }

dl { display: grid; grid-template-columns: max-content 1fr; align-items: baseline; gap: 0.45rem 1.25rem; margin: 1.5rem 0 0; }
dt { color: var(--muted-foreground); font-weight: 400; }
dt, dd { margin: 0; }

ul, ol { margin: 0; padding: 0; list-style: none; }
li { margin: 0; break-inside: avoid; }
.inks { display: flex; flex-wrap: wrap; gap: 0.3rem 0.9rem; }
.inks li { display: flex; align-items: center; gap: 0.35rem; }

h3 { margin: 2.2rem 0 1rem; padding-bottom: 0.35rem; border-bottom: 1px solid #29241e; font: 700 1.25rem var(--font-heading); break-after: avoid; }
h4 { margin: 0; }

.gallery { display: grid; grid-template-columns: repeat(auto-fill, minmax(var(--print-width, 9.9rem), 1fr)); gap: 0.9rem; }
.gallery small { display: block; margin-top: 0.3rem; color: var(--muted-foreground); }

.mounted { padding-bottom: 0.3rem; background: var(--paper); box-shadow: var(--paper-shadow); }
.mounted :global(.print) { box-shadow: none; }
.pencil { display: block; margin: -0.5rem 5.5% 0; color: #55514c; font: italic 1rem/1.2 var(--font-heading); }

.kinds { display: flex; flex-wrap: wrap; gap: 1.4rem 2.2rem; }
.kinds section { break-inside: avoid; }
.kinds p { max-width: 12rem; min-height: 2.5em; margin: 0.15rem 0 0.5rem; color: var(--muted-foreground); font-size: 0.82rem; line-height: 1.25; }
.kinds .gallery { display: flex; flex-wrap: wrap; }
.kinds li { width: 6.4rem; }

.ledger { --row-background: white; font-size: 0.85rem; }
.ledger :global(td:last-child) { min-width: 11rem; white-space: normal; overflow-wrap: anywhere; }
.dots { display: flex; gap: 3px; }

footer { display: flex; gap: 2rem; margin-top: 4.5rem; break-inside: avoid; }
footer span { flex: 1; padding-top: 0.3rem; border-top: 1px solid; color: var(--muted-foreground); font-size: 0.8rem; }

@media screen and (width < 46rem) {
  header { grid-template-columns: minmax(0, 1fr); }
  .record { --print-width: 7.5rem; }
}

@media print {
  .record { --print-width: 6.4rem; padding: 0 2px; box-shadow: none; print-color-adjust: exact; }
  .record .ledger { margin-inline: 0; padding-inline: 0; }
  .dots { flex-wrap: wrap; width: max-content; max-width: 7rem; }
}

.press {
  display: grid;
  grid-template-columns: 9.5rem minmax(0, 1fr) auto;
  align-items: center;
  gap: 0.75rem 1.1rem;
}

.summary { display: grid; gap: 0.3rem; }
.summary p { margin: 0; }

h2 { margin: 0; font: 700 1.5rem/1.1 var(--font-heading); overflow-wrap: anywhere; }
h2 small { display: block; margin-bottom: 2px; font: 600 0.72rem var(--font-sans); letter-spacing: 0.08em; text-transform: uppercase; color: var(--muted-foreground); }

.tally { display: flex; flex-wrap: wrap; gap: 3px; margin-top: 0.15rem; }
.tally i { width: 0.8rem; height: 1rem; border: 1px solid var(--input); border-radius: 2px; }
.crowded { gap: 2px; }
.crowded i { width: 0.4rem; height: 0.55rem; border-radius: 1px; }
.tally .printed { background: currentColor; }
.tally .waiting { background: var(--paper); }
.tally .out { border-style: dashed; background: linear-gradient(to top left, transparent 45%, var(--input) 45% 55%, transparent 55%); opacity: 0.7; }

.counts { color: var(--muted-foreground); font-size: 0.85rem; }
.supply { white-space: normal; }

.buttons { display: grid; min-width: 11.5rem; gap: 0.5rem; }

@media (width < 46rem) {
  .press { grid-template-columns: 6.5rem minmax(0, 1fr); }
  .tally:not(.crowded) i { width: 0.65rem; height: 0.85rem; }
  .buttons { grid-column: 1 / -1; display: flex; flex-wrap: wrap; }
  .buttons button { flex: 1; }
}

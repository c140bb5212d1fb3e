.lines { border: 1px solid var(--border); border-radius: var(--radius); background: var(--card); }

.line { position: relative; display: grid; grid-template-columns: 8.6rem minmax(0, 1fr); grid-template-rows: minmax(0, 1fr); overflow: clip; }
.line + .line { border-top: 1px solid var(--border); }
.line.on-press { background: light-dark(#e9f1ee, #1f2f31); }
.line.closed { background: repeating-linear-gradient(-45deg, transparent 0 7px, var(--secondary) 7px 14px); }
.line.aimed { outline: 2px solid var(--ring); outline-offset: -2px; }
.line.aimed.closed { outline-color: var(--destructive); }

header { display: flex; flex-direction: column; align-items: start; gap: 2px; padding: 0.6rem 0 0.6rem 0.9rem; }
h3 { display: flex; align-items: center; gap: 0.45rem; margin: 0; font-size: 0.95rem; overflow-wrap: anywhere; }
header small { margin-inline-start: 1.45rem; color: var(--muted-foreground); }

.pegs { gap: 1.3rem 0.6rem; margin: 0; padding: 1.25rem 0.75rem 0.7rem; }

.pegs :global(.sortable-row) { position: relative; display: block; padding: 0; border: 0; border-radius: 0; background: none; }

/* Each sheet draws its own stretch of the line that it hangs from. */
.pegs :global(.sortable-row:not(.lifted))::before {
  content: "";
  position: absolute;
  inset: -5px -0.3rem auto;
  border-top: 1.5px solid light-dark(#a99c88, #6b6256);
}

/* The handle is drawn as a peg, inside a target that's large enough to hit. */
.pegs :global(.sortable-handle) {
  position: absolute;
  z-index: 1;
  inset: -15px auto auto calc(50% - 14px);
  width: 28px;
  min-width: 0;
  height: 24px;
  min-height: 0;
  padding: 0;
  background: linear-gradient(#cfa46c 38%, #7d7d7d 38% 52%, #c0925a 52%) center / 7px 20px no-repeat;
  color: transparent;
}

.pegs :global(.sortable-handle) > :global(*) { display: none; }

header .link { margin-inline-start: 1.45rem; font-size: 0.85rem; }

.hint { margin: 0 0 -0.5rem; color: var(--muted-foreground); font-size: 0.85rem; }

/* An empty line shrinks to one row, unless it's the one that's waiting for sheets. */
.bare:not(.on-press) { grid-template-columns: auto minmax(0, 1fr); }
.bare:not(.on-press) header { flex-flow: row wrap; align-items: center; gap: 0 0.75rem; padding-block: 0.5rem; }
.bare:not(.on-press) header > * { margin-inline-start: 0; }
.bare:not(.on-press) .pegs { min-height: 0; padding-block: 0; }
.bare.on-press .pegs { min-height: 7.3rem; }

.invitation {
  position: absolute;
  inset: 0.75rem 0.75rem 0.75rem 9.35rem;
  display: grid;
  place-content: center;
  margin: 0;
  padding: 0.5rem;
  border: 1.5px dashed var(--input);
  border-radius: var(--radius);
  color: var(--muted-foreground);
  pointer-events: none;
}

@media (width < 46rem) {
  .line { grid-template: auto minmax(0, 1fr) / minmax(0, 1fr); --card-width: 4.9rem; }
  .bare:not(.on-press) { grid-template-rows: minmax(0, 1fr); }
  header { flex-flow: row wrap; align-items: center; gap: 0 0.75rem; padding-bottom: 0; }
  header small, header .link { margin-inline-start: 0; }
  .pegs { column-gap: 0.45rem; padding-inline: 0.6rem 0; }
  .invitation { inset: auto 0.75rem 0.75rem; height: 5.8rem; }
}

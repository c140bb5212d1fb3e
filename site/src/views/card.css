.sheet-card {
  position: relative;
  width: var(--card-width);
  background: var(--paper);
  color: #463f36;
  box-shadow: var(--paper-shadow);
  font-size: 0.72rem;
  line-height: 1;
}

.chosen { outline: 2px solid var(--ring); outline-offset: 2px; }

.sheet-card :global(.print) { box-shadow: none; }

.caption { display: flex; justify-content: space-between; align-items: center; height: 1.1rem; padding: 0 5px 4px; }
.sheet-number { width: auto; min-height: 0; padding: 0; color: inherit; font: 700 0.85rem/1 var(--font-heading); }

.wet { display: flex; align-items: center; gap: 1px; color: #1c6193; white-space: nowrap; }
.wet :global(svg) { width: 0.75rem; height: 0.75rem; fill: #bfe0f7; }

.flaw { inset: auto -3px 1.45rem auto; rotate: -4deg; background: var(--flaw); }
.kept, .mark { inset: 0.7rem auto auto -3px; background: #24545e; }

.flaw, .kept, .mark {
  position: absolute;
  padding: 3px 5px;
  color: white;
  font-size: 0.66rem;
  font-weight: 600;
  white-space: nowrap;
}

p { margin: 0; font-size: 0.82rem; }
input:not([type]) { width: 100%; min-width: 0; }

.alignment { display: grid; grid-template-columns: 6.5rem 1fr 1fr; align-items: start; gap: 0.35rem 0.6rem; }
.alignment > :global(.target) { grid-row: span 2; }
.alignment p { grid-column: span 2; }

.pair { display: grid; grid-template-columns: 1fr 1fr; align-items: end; gap: 1rem; }
.smudged { padding-bottom: 0.45rem; }

.ink { display: grid; grid-template-columns: 1fr auto; align-items: end; gap: 0.6rem; }
.link { justify-self: start; font-size: 0.85rem; }

/* It keeps its room while it's not needed, so that the fields below it stay put. */
.link:disabled { visibility: hidden; }

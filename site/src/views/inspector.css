.inspector, fieldset { display: grid; grid-template-columns: minmax(0, 1fr); gap: 0.6rem; font-size: 0.9rem; }
.inspector > :global(*), fieldset > :global(*) { margin-block: 0; }
.inspector :global([role="tabpanel"]) { padding: 0; }

/* The passes wrap, six to a row, since one that had scrolled out of sight could be the chosen one. */
.inspector :global([role="tablist"]) { display: grid; grid-template-columns: repeat(6, minmax(0, 1fr)); gap: 0 0.25rem; }
.inspector :global([role="tab"]) { justify-content: center; gap: 0.25rem; }
.inspector :global([role="tab"][aria-selected="true"]) { background: var(--muted); font-weight: 700; }

header { display: flex; justify-content: space-between; align-items: center; gap: 0.5rem; }
h2 { margin: 0; font: 700 1.3rem var(--font-heading); }

.proof { position: relative; }
.flaws { position: absolute; inset: 0.3rem -0.3rem auto auto; display: grid; justify-items: end; gap: 3px; max-height: 95%; margin: 0; padding: 0; overflow-y: auto; list-style: none; }
.flaws li { margin: 0; padding: 0.1rem 0.5rem; background: var(--flaw); color: white; font-size: 0.82rem; font-weight: 600; }

.row { --gap: 0.35rem; }

.keeping { align-items: center; }
.keeping label { display: flex; align-items: center; gap: 0.35rem; margin: 0; font: inherit; }
.keeping input { width: 3.2rem; min-height: 0; margin: 0; padding: 0.2rem 0.4rem; }

fieldset { min-width: 0; margin: 0; padding: 0; border: 0; }
textarea { min-height: 2.4rem; }

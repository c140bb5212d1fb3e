.inspector, fieldset { display: grid; grid-template-columns: minmax(0, 1fr); gap: 0.6rem; font-size: 0.9rem; }
.inspector > :global(*), fieldset > :global(*) { margin-block: 0; }
.inspector :global([role="tabpanel"]) { padding: 0; }

header { display: flex; justify-content: space-between; align-items: center; gap: 0.5rem; }
h2 { margin: 0; font: 700 1.3rem var(--font-heading); }

.flaws { padding-inline-start: 1.1rem; color: var(--destructive); }
.row { --gap: 0.35rem; }

fieldset { min-width: 0; margin: 0; padding: 0; border: 0; }
textarea { min-height: 2.4rem; }

.fixed { display: flex; align-items: center; gap: 0.7rem; margin: 0; padding: 0.2rem 0.7rem; }
.fixed :global(svg), .fixed small { color: var(--muted-foreground); }
.fixed small { margin-inline-start: auto; }

.fields { display: grid; flex: 1; grid-template-columns: auto minmax(0, 1fr) 5.2rem auto; align-items: center; gap: 0.4rem; min-width: 0; }
.fields input:not([type]), .fields .input { width: 100%; min-width: 0; }

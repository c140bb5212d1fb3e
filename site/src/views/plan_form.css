.planning { width: 56rem; }
form { max-width: none; }

.halves { display: grid; grid-template-columns: minmax(0, 3fr) minmax(0, 2fr); align-items: start; gap: 1.75rem; }
.side-by-side { display: grid; grid-auto-flow: column; grid-auto-columns: minmax(0, 1fr); align-items: end; gap: 0.75rem; }
.details { display: grid; grid-template-columns: repeat(auto-fit, minmax(9rem, 1fr)); gap: 0.75rem; }
:is(.side-by-side, .details) input:not([type]) { width: 100%; min-width: 0; }
.bat { padding-bottom: 0.45rem; }

.passes { display: grid; grid-template-columns: minmax(0, 1fr); gap: 0.3rem; }
.passes h3 { margin: 0; font-size: inherit; font-weight: 500; }
.passes > button { justify-self: start; }
.passes :global(.sortable) { gap: 0; margin: 0; }
.passes :global(.sortable-row) { padding: 0.2rem 0; border: 0; }

.states { display: grid; grid-template-columns: repeat(auto-fill, minmax(3.3rem, 1fr)); gap: 0.4rem; }

@media (width < 46rem) {
  .halves { grid-template-columns: minmax(0, 1fr); }
}

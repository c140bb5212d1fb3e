@import "stet/look";

@palette { color: #2a6470; gray: warm; }

:root {
  --font-heading: "Iowan Old Style", "Palatino Linotype", Palatino, Georgia, "Liberation Serif", serif;
  --radius: 8px;
  --paper: #fdf9ef;
  --paper-shadow: 0 0 0 1px #3c2d141a, 0 2px 5px #3c2d1433;
  --flaw: #a8331f;
  --card-width: 5.05rem;
  --page-margin: clamp(0.75rem, 2.5vw, 1.5rem);
  --bench: light-dark(#f2ece1, #0f0e0c);
}

html, body { background: var(--bench); }

main { max-width: 90rem; margin-inline: auto; padding: 0.75rem var(--page-margin) 3rem; }

/* A plain button's own gray would vanish into the bench. */
.on-bench button:not(.primary) { background: var(--card); box-shadow: 0 0 0 1px var(--border); }
.on-bench button:not(.primary):hover { background: var(--muted); }

.out-of-date { flex-wrap: wrap; align-items: center; margin-bottom: 1rem; }
.out-of-date p { flex: 1 1 20rem; }

.swatch {
  display: inline-block;
  flex: none;
  width: 1rem;
  height: 1rem;
  border-radius: 50%;
  box-shadow: 0 0 0 1px light-dark(#0003, #fff6);
  print-color-adjust: exact;
}

@media print {
  html, body { background: none; }
  main { padding: 0; }
  .screen-only.screen-only { display: none; }

  /* No notice is printed, and nor is the room that Stet makes for its own at the foot of the page. */
  .alert, .toasts { display: none !important; }
  body { padding: 0 !important; }
}

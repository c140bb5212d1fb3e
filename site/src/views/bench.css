.bench { display: grid; grid-template-columns: minmax(0, 1fr) 20.5rem; align-items: start; gap: 1.25rem; }

aside {
  position: sticky;
  top: 0.75rem;
  max-height: calc(100dvh - 1.5rem);
  overflow-y: auto;
  padding: 0.9rem;
  border: 1px solid var(--border);
  border-radius: var(--radius);
  background: var(--card);
}

.over-board { display: grid; gap: 0.6rem; width: 100%; max-width: 22rem; margin-inline: auto; }
.over-board > button { justify-self: end; }

@media (width < 64rem) {
  .bench { display: block; }
  aside { display: none; }
}

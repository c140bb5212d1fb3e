header {
  display: flex;
  flex-wrap: wrap;
  align-items: center;
  gap: 0 0.25rem;
  padding: 0.3rem max(var(--page-margin), 50% - 45rem + var(--page-margin));
  border-bottom: 1px solid var(--border);
  background: var(--card);
}

.name { display: flex; align-items: center; gap: 0.5rem; min-height: 2rem; margin-inline-end: auto; font-weight: 600; }
.name :global(svg) { color: var(--primary-text); }

@media (width < 46rem) {
  header { justify-content: space-between; gap: 0; }
  header > :global(button) { padding-inline: 0.3rem; }
  .name { width: 100%; }
}

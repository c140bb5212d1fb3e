header { display: flex; flex-wrap: wrap; align-items: center; gap: 0.25rem 2rem; margin-bottom: 1rem; }

hgroup { display: flex; flex-wrap: wrap; align-items: baseline; gap: 0 0.75rem; min-width: 0; margin: 0; }
h1 { margin: 0; font-size: 1.9rem; overflow-wrap: anywhere; }
hgroup p { margin: 0; color: var(--muted-foreground); font: italic 1.1rem var(--font-heading); overflow-wrap: anywhere; }

.room { margin: 0; padding: 0; }
.row { --gap: 0.25rem; margin-inline-start: auto; }

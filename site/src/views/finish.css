.finish { max-width: 66rem; margin-inline: auto; }
.row p { margin: 0; color: var(--muted-foreground); }

.not-yet { display: grid; gap: 0.6rem; max-width: 28rem; margin: 1.5rem auto; text-align: center; }
.not-yet h2 { margin: 1rem 0 0; font: 700 1.5rem var(--font-heading); }
.not-yet p { margin: 0; color: var(--muted-foreground); }

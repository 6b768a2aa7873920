.switcher { display: inline-flex; align-items: center; gap: 0.4rem; height: auto; margin-left: -0.4rem; padding: 0 0.4rem; font: inherit; letter-spacing: inherit; text-align: start; overflow-wrap: anywhere; }
.switcher:hover { background: var(--tray); }
.switcher :global(svg) { flex: none; width: 1.3rem; height: 1.3rem; color: var(--muted-foreground); }
.names { display: grid; flex: 1; text-align: start; white-space: normal; overflow-wrap: anywhere; }
small { color: var(--muted-foreground); }
.owed { margin-left: 1rem; white-space: nowrap; }
.archived > p { margin: 0; padding: 0.25rem 0.5rem; color: var(--muted-foreground); font-size: 0.78rem; }

.banner { margin: 0; padding: 0.35rem var(--gutter); background: var(--tray); font-size: 0.82rem; text-align: center; }

@media print { .banner { display: none; } }

.deliverable { display: grid; grid-template-columns: minmax(0, 1fr); flex: 1; gap: 0.5rem; min-width: 0; }
header, footer { display: flex; align-items: baseline; justify-content: space-between; gap: 0.5rem; }
header { justify-content: start; padding-right: 1.4rem; }
h3 { min-width: 0; margin: 0; font: 600 0.95rem/1.3 var(--font-sans); }
p { margin: 0; }
.open { min-height: 0; padding: 0; font: inherit; text-align: start; overflow-wrap: anywhere; }
.deliverable:hover .open { text-decoration: underline; }
footer { align-items: center; color: var(--muted-foreground); font-size: 0.78rem; }
.logged { white-space: nowrap; }
.version { color: var(--muted-foreground); font-size: 0.78rem; font-weight: 600; }

.request {
  display: grid;
  justify-items: start;
  gap: 0.3rem;
  padding: 0.5rem;
  border-radius: 6px;
  background: var(--wash);
  font-size: 0.82rem;
  line-height: 1.35;
  overflow-wrap: anywhere;
}
.request p { display: -webkit-box; overflow: hidden; -webkit-box-orient: vertical; -webkit-line-clamp: 3; }

.request .reopened, .warning-line, .mark, .signed {
  display: flex;
  gap: 0.35em;
  color: var(--tone);
  font-size: 0.75rem;
  font-weight: 600;
}
.signed { color: var(--muted-foreground); font-weight: 400; }
.sign-off { justify-self: start; }
p :global(svg) { flex: none; width: 1.1em; height: 1.3em; }

.summary {
  display: grid;
  grid-template-columns: minmax(0, 1fr) minmax(0, 26rem) auto;
  align-items: center;
  gap: 1rem 2.25rem;
}

h1 { margin: 0; font-size: 2.1rem; font-weight: 600; letter-spacing: -0.02em; line-height: 1.15; }
.terms { margin: 0.3rem 0 0; color: var(--muted-foreground); }
.terms strong { color: var(--foreground); font-weight: 600; }

.hours { --bar-height: 8px; display: grid; gap: 0.5rem; }
dl { display: grid; grid-template-columns: repeat(3, auto); gap: 0.75rem; margin: 0; }
dl div { display: block; }
dt { color: var(--tone); font-size: 0.8rem; font-weight: 700; }
dd { margin: 0; }
.figure { font: 600 1.45rem/1.2 var(--font-heading); }
.aside { color: var(--muted-foreground); font-size: 0.75rem; }
.held { color: var(--tone); font-size: 0.75rem; font-weight: 700; }

.to-bill {
  display: grid;
  justify-items: start;
  gap: 0;
  height: auto;
  padding: 0.65rem 1.1rem;
  border: 1px solid color-mix(in srgb, var(--fill) 35%, transparent);
  border-radius: var(--radius);
  background: var(--wash);
  color: var(--tone);
  font-size: 0.8rem;
  font-weight: 700;
}
.to-bill:hover { border-color: var(--fill); }
.settled { --fill: var(--muted-foreground); --tone: var(--muted-foreground); }
.to-bill strong { font: 600 1.7rem/1.2 var(--font-heading); }

@media (max-width: 1000px) {
  .summary { grid-template-columns: minmax(0, 1fr) auto; }
  hgroup { grid-column: 1 / -1; }
}

@media (max-width: 640px) {
  .summary { grid-template-columns: minmax(0, 1fr); gap: 0.75rem; }
  h1 { font-size: 1.6rem; }
  .to-bill { display: flex; align-items: center; justify-content: space-between; padding-block: 0.4rem; }
  .to-bill strong { font-size: 1.3rem; }
}

@media print { .summary { display: none; } }

.choices { display: grid; grid-template-columns: repeat(3, minmax(0, 1fr)); gap: 0.5rem; margin: 0; padding: 0; border: 0; }
legend { margin-bottom: 0.35rem; padding: 0; font-size: inherit; font-weight: 500; }
.choices > input { height: auto; }

.choice {
  display: grid;
  grid-template-columns: auto 1fr;
  align-content: start;
  align-items: center;
  gap: 0.2rem 0.5rem;
  padding: 0.55rem 0.65rem;
  border: 1px solid var(--border);
  border-radius: var(--radius);
  cursor: pointer;
}
.choice:hover { background: var(--paper); }
.choice:has(:checked) { border-color: var(--foreground); background: var(--paper); box-shadow: 0 0 0 1px var(--foreground); }
.choice input { grid-area: 1 / 1; margin: 0; }
.choice strong { grid-area: 1 / 2; }
.choice small { grid-column: 1 / -1; line-height: 1.3; }

.reopens { display: flex; align-items: center; gap: 0.5rem; margin: 0; color: var(--tone); font-weight: 600; }

.verdict {
  display: grid;
  align-content: center;
  gap: 0.2rem;
  min-height: 5.75rem;
  padding: 0.6rem 1rem;
  border-left: 4px solid var(--fill);
  border-radius: var(--radius);
  background: var(--wash);
}
.verdict header { display: flex; align-items: center; justify-content: space-between; gap: 1rem; }
.verdict h3 { margin: 0; color: var(--tone); font-size: 1.3rem; }
.verdict p { margin: 0; }
.verdict :global(.stamp) { font-size: 0.85rem; rotate: -3deg; }
.undecided { border: 1px dashed var(--input); color: var(--muted-foreground); text-align: center; }

@media (max-width: 560px) {
  .choices { grid-template-columns: 1fr 1fr; }
  .choices > input, .choice:has(small) { grid-column: 1 / -1; }
}

nav { display: grid; gap: 0.4rem; }
.filed { display: grid; grid-template-columns: 1fr auto; gap: 0.1rem 1rem; height: auto; padding: 0.6rem 0.8rem; border: 1px solid var(--border); border-radius: var(--radius); text-align: start; }
.filed > :nth-child(even) { text-align: end; }
.filed[aria-current] { border-color: var(--foreground); background: var(--card); }
.void .sum { color: var(--muted-foreground); text-decoration: line-through; }
nav h2 { margin-top: 0.25rem; color: var(--muted-foreground); }
.state { overflow-wrap: anywhere; }
small { display: block; color: var(--muted-foreground); }

section { display: grid; gap: 0.5rem; padding: 0.7rem 0.8rem; border-radius: var(--radius); background: var(--wash); }
h2 { margin: 0; color: var(--tone); font: 700 0.8rem var(--font-sans); }
p { display: flex; align-items: start; justify-content: space-between; gap: 0.5rem; margin: 0; overflow-wrap: anywhere; }
p :global(button) { flex: none; background: var(--card); }
p b { margin-left: auto; white-space: nowrap; }

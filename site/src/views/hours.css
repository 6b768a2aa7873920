.hours-screen { display: flex; flex-wrap: wrap; align-items: start; gap: 1rem; }
section { padding: 1rem; border: 1px solid var(--border); border-radius: calc(var(--radius) + 4px); background: var(--card); }

.by-deliverable { --bar-height: 10px; display: grid; flex: 1 1 16rem; gap: 0.2rem; min-width: 0; }
h2 { margin: 0 0 0.3rem; font: 600 1.15rem var(--font-heading); }
.by-deliverable button { display: grid; grid-template-columns: minmax(0, 1fr) auto; gap: 0.25rem 0.5rem; height: auto; margin-inline: -0.4rem; padding: 0.4rem; text-align: start; }
.by-deliverable button:hover { background: var(--paper); }
.name { overflow-wrap: anywhere; }
.amount, .listed { color: var(--muted-foreground); white-space: nowrap; }
.scale { grid-column: 1 / -1; }
p { margin: 0.3rem 0 0; font-size: 0.8rem; }

.timesheet { flex: 99 1 48rem; min-width: 0; }
.timesheet :global(tr:not(:hover)) { --row-background: var(--card); }
.timesheet :global(th) { background: var(--card); }
.listed { align-self: center; }
.work { overflow-wrap: anywhere; }
.work small, .share small { display: block; color: var(--muted-foreground); }
.class-name { padding: 0.15em 0.6em; border-radius: 99px; background: var(--wash); color: var(--tone); font-size: 0.8rem; font-weight: 600; }

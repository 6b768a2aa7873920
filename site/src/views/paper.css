.paper {
  padding: clamp(1rem, 4vw, 3rem);
  border: 1px solid var(--border);
  border-radius: 3px;
  background: var(--card);
  box-shadow: 0 8px 28px #0000001a;
  overflow-wrap: anywhere;
}

header { display: flex; align-items: center; justify-content: space-between; gap: 1rem; padding-bottom: 1rem; border-bottom: 2px solid var(--foreground); }
.agency { margin: 0; font-size: 0.8rem; font-weight: 700; letter-spacing: 0.12em; text-transform: uppercase; }
h2 { margin: 0; font: 600 clamp(1.4rem, 4vw, 2.1rem) var(--font-heading); }
.seal { flex: none; padding: 0.15em 0.6em; border: 4px double; border-radius: 6px; color: var(--billable); font-size: 1.1rem; font-weight: 700; letter-spacing: 0.1em; text-transform: uppercase; rotate: -6deg; }
.accepted { color: var(--included); }

dl { display: flex; flex-wrap: wrap; gap: 0.5rem 3rem; margin: 1rem 0; }
dl div { display: block; }
dt { color: var(--muted-foreground); font-size: 0.75rem; }
dd { margin: 0; font-weight: 600; }

.lines { margin-top: 1rem; }
.lines :global(tr) { --row-background: var(--card); }
.lines :global(th) { background: var(--card); }
.lines :global(td) { padding-block: 0.6rem; vertical-align: top; }
.change, .charge { display: grid; gap: 0.15rem; }
.change strong { white-space: pre-line; }
.change small { color: var(--muted-foreground); font-weight: 400; }
.reason, .agreed, .limited { font-weight: 400; }
.charge { justify-items: end; }
.total { display: flex; align-items: baseline; justify-content: space-between; gap: 1rem; margin: 0; padding-top: 0.75rem; border-top: 2px solid var(--foreground); }
.total strong { font: 600 1.7rem var(--font-heading); }

.signatures { display: grid; grid-template-columns: 2fr 1fr; gap: 2rem; margin-top: 3rem; break-inside: avoid; }
.signatures p { margin: 0; padding-top: 0.3rem; border-top: 1px solid var(--muted-foreground); color: var(--muted-foreground); font-size: 0.78rem; }

@media screen and (max-width: 640px) { .charge { justify-items: start; } }

@media print {
  .paper { padding: 0 0.5rem; border: 0; box-shadow: none; }
  .charge :global(button) { display: none; }
}

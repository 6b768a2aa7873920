p { margin: 0; }
.figure-for { grid-template-columns: minmax(0, 1fr) 6.5rem; align-items: center; gap: 1rem; }
.figure-for span { overflow-wrap: anywhere; white-space: pre-line; }
.figure-for input { grid-area: 1 / 2; }
small { display: block; color: var(--muted-foreground); font-weight: 400; }
.quoted { display: flex; align-items: baseline; justify-content: space-between; gap: 1rem; padding-top: 0.6rem; border-top: 1px solid var(--border); }
.quoted strong { font: 600 1.4rem var(--font-heading); }

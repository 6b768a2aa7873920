header { display: flex; align-items: center; justify-content: space-between; gap: 0.5rem; margin-top: 0.75rem; }
h3 { margin: 0; font: 600 1.2rem var(--font-heading); }
p { margin: 0; }

.standing { display: grid; grid-template-columns: minmax(0, 1fr); gap: 0.2rem; padding: 0.55rem 0.7rem; border: 1px solid var(--border); border-radius: 6px; overflow-wrap: anywhere; }
.asked { font-weight: 600; white-space: pre-line; }
.answer { color: var(--muted-foreground); font-size: 0.8rem; }
.usage { display: flex; flex-wrap: wrap; align-items: center; gap: 0.2rem 1rem; }

.answering { display: flex; flex-wrap: wrap; gap: 0.4rem; padding: 0.55rem 0.7rem; border: 1px dashed var(--fill); border-radius: 6px; }
.answering p { width: 100%; font-weight: 600; }
.usage .held { color: var(--tone); }

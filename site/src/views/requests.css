p { margin: 0; }
.group { padding: 0.5rem 0.4rem 0.3rem 0.7rem; border-left: 3px solid var(--fill); border-radius: 6px; background: var(--wash); }
.group header { display: flex; align-items: center; gap: 0.5rem; padding-right: 0.4rem; }
.about { color: var(--muted-foreground); font-size: 0.8rem; }
.spent { margin-left: auto; white-space: nowrap; }
ul { margin: 0.15rem 0 0; padding: 0; list-style: none; }
li { display: flex; align-items: center; justify-content: space-between; gap: 0.5rem; margin: 0; overflow-wrap: anywhere; }
li span { white-space: pre-line; }
li button { flex: none; color: var(--muted-foreground); }

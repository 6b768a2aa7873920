header { display: flex; align-items: center; gap: 0.25rem; }
.title {
  flex: 1;
  min-width: 0;
  height: auto;
  margin-left: -0.4rem;
  padding: 0.1rem 0.4rem;
  border-color: transparent;
  background: none;
  box-shadow: none;
  font: 600 1.8rem var(--font-heading);
}
.title:hover { border-color: var(--border); }

.actions { display: flex; flex-wrap: wrap; align-items: center; gap: 0.5rem; padding-bottom: 1rem; border-bottom: 1px solid var(--border); }
.where { margin: 0 auto 0 0; color: var(--muted-foreground); }
.where strong { color: var(--foreground); }

.halves { display: grid; grid-template-columns: minmax(0, 4fr) minmax(0, 5fr); align-items: start; gap: 1.5rem 2.5rem; }
section { display: grid; grid-template-columns: minmax(0, 1fr); gap: 0.6rem; }
h3 { margin: 0; font: 600 1.2rem var(--font-heading); }
section > header { justify-content: space-between; }
.apart { margin-top: 0.75rem; }

@media (max-width: 860px) { .halves { grid-template-columns: minmax(0, 1fr); } }

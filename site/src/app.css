.top-bar {
  display: flex;
  flex-wrap: wrap;
  align-items: center;
  gap: 0 1.5rem;
  min-height: 3.25rem;
  padding-inline: var(--gutter);
  border-bottom: 1px solid var(--border);
  background: var(--card);
}
.logo { display: flex; align-items: center; gap: 0.5rem; font: 600 1.15rem var(--font-heading); }
.logo :global(svg) { width: 1.3rem; height: 1.3rem; color: var(--billable); }
.screens { align-self: stretch; margin: 0; border: 0; box-shadow: none; }
.screens :global([role="tab"]) { height: auto; min-height: 2.6rem; }
.screen { padding: 0; }
.tools { display: flex; align-items: center; gap: 0.15rem; margin-left: auto; }

main { display: grid; grid-template-columns: minmax(0, 1fr); gap: 1rem; padding: 1.25rem var(--gutter) 2rem; }

@media (max-width: 640px) {
  .top-bar { padding-top: 0.4rem; }
  .screens { order: 1; width: 100%; }
}

@media print {
  .top-bar { display: none; }
  main { display: block; padding: 0; }
}

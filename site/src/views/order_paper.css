.replaces { margin-top: 0.5rem; font-weight: 600; }
h3 { margin: 2.5rem 0 0; font: 600 1.4rem var(--font-heading); break-after: avoid; }
h4 { margin: 1.25rem 0 0.5rem; padding-top: 0.75rem; border-top: 1px solid var(--border); font-size: 1rem; break-after: avoid; }

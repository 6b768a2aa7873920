.board { overflow-x: auto; padding-bottom: 0.5rem; }
.board > :global(*) { min-width: 68rem; }
.stages { display: grid; grid-template-columns: repeat(5, minmax(0, 1fr)); }

.stage {
  display: flex;
  flex-direction: column;
  gap: 0.5rem;
  min-height: 24rem;
  margin-inline: 0.3rem;
  padding: 0.6rem;
  border-radius: calc(var(--radius) + 4px);
  background: var(--tray);
}
.stage > header { display: flex; align-items: baseline; gap: 0.5rem; padding: 0.1rem 0.25rem; }
h2 { margin: 0; font: 600 1.15rem var(--font-heading); }
.count { color: var(--muted-foreground); font-size: 0.8rem; }

.cards { flex: 1; }
.cards :global(.sortable-row) { position: relative; padding: 0.65rem 0.7rem 0.7rem; box-shadow: 0 1px 2px #0000000f; }
.cards :global(.sortable-handle) { position: absolute; z-index: 1; top: 0.3rem; right: 0.15rem; }

.drop-hint { margin-left: auto; color: var(--tone, var(--muted-foreground)); font-size: 0.78rem; font-weight: 700; }
.stage:has(.drop-hint.billable) { outline: 2px dashed var(--billable); outline-offset: -2px; }

.new-card { display: flex; flex-direction: row; gap: 0.3rem; }
.new-card input { flex: 1; min-width: 0; border-style: dashed; }

form { grid-template-columns: minmax(0, 1fr); gap: 0.5rem; }
select { width: 100%; text-overflow: ellipsis; }
.last { display: grid; grid-template-columns: minmax(0, 1fr) auto; align-items: end; gap: 0.5rem; }
.counts-as { margin: 0; color: var(--tone, var(--muted-foreground)); font-size: 0.8rem; }
.would-hold { margin: 0; color: var(--tone); font-size: 0.8rem; font-weight: 600; }
.would-hold:empty { position: absolute; }

.history { --lane: 20px; --level: 0.95rem; font-size: 0.85rem; print-color-adjust: exact; }
ol { display: block; margin: 0; padding: 0; list-style: none; }
p { margin: 0; }

.lanes { display: flex; align-items: end; padding-bottom: 0.3rem; break-after: avoid; }
.lanes span {
  width: var(--lane);
  color: var(--muted-foreground);
  font-size: 0.68rem;
  line-height: var(--lane);
  text-transform: capitalize;
  writing-mode: vertical-rl;
  rotate: 180deg;
}

.stop { display: grid; grid-template-columns: calc(5 * var(--lane)) 3.1rem minmax(0, 1fr); gap: 0.5rem; margin: 0; break-inside: avoid; }
.forward { --fill: var(--muted-foreground); }
time, .told { padding-block: 0.3rem; }
time { color: var(--muted-foreground); font-size: 0.75rem; line-height: 1.3rem; white-space: nowrap; }
.told { line-height: 1.3rem; overflow-wrap: anywhere; }
.note { font-weight: 600; white-space: pre-line; }
.muted, .reopened { font-size: 0.78rem; }
.reopened { display: flex; align-items: center; gap: 0.3em; color: var(--tone); font-weight: 600; }
.reopened :global(svg) { flex: none; width: 1.1em; height: 1.1em; }

/* The line comes down the old lane (::before), crosses (i), stops (b) and goes on (::after). */
.track {
  --x-from: calc((var(--from) + 0.5) * var(--lane));
  --x-to: calc((var(--to) + 0.5) * var(--lane));
  position: relative;
  background: linear-gradient(to right, transparent 9px, var(--border) 9px 10px, transparent 10px) 0 0 / var(--lane);
}
.track::before, .track::after, i, b { content: ""; position: absolute; }
.track::before, .track::after { width: 2px; background: var(--muted-foreground); translate: -50%; }
.track::before { top: 0; left: var(--x-from); height: var(--level); }
.track::after { top: var(--level); bottom: 0; left: var(--x-to); }
.stop:first-child .track::before, .stop:last-child .track::after { display: none; }

i {
  top: var(--level);
  left: calc(min(var(--x-from), var(--x-to)) - 1px);
  width: calc(max(var(--x-from) - var(--x-to), var(--x-to) - var(--x-from)) + 2px);
  height: 2px;
  background: var(--fill);
  translate: 0 -50%;
}
b {
  z-index: 1;
  top: var(--level);
  left: var(--x-to);
  width: 11px;
  height: 11px;
  border: 2px solid var(--fill);
  border-radius: 50%;
  background: var(--fill);
  translate: -50% -50%;
}
.forward b { background: var(--card); }
.approval b { border-color: var(--foreground); border-radius: 2px; background: var(--foreground); rotate: 45deg; }
.approval .what { font-weight: 600; }
.backward i { z-index: 1; height: 4px; }
.backward b { width: 14px; height: 15px; border-radius: 0; clip-path: polygon(0 50%, 100% 0, 100% 100%); }

@media (max-width: 560px) {
  .stop { grid-template-columns: calc(5 * var(--lane)) minmax(0, 1fr); row-gap: 0; }
  .track { grid-row: span 2; }
  time { padding-bottom: 0; }
  .told { padding-top: 0; }
}

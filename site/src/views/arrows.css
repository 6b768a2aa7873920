.backflow { --rise: 1.8rem; position: relative; height: calc(var(--levels) * var(--rise) + 1.3rem); }
ul { margin: 0; padding: 0; list-style: none; }

.caption { position: absolute; bottom: 0.55rem; left: 0.4rem; max-width: 11rem; margin: 0; color: var(--muted-foreground); font-size: 0.8rem; line-height: 1.3; }
.caption strong { color: var(--foreground); }
/* An arrow into the first column needs the caption's room. */
.backflow:has(.to-brief) .caption { display: none; }

/* A column is 20% wide. Longer arrows stand further apart, so that they nest round shorter ones. */
.arrow {
  --line: calc(1.7px + var(--weight) * 0.4px);
  --inset: calc(5.6% - var(--length) * 1.3%);
  position: absolute;
  bottom: 0.45rem;
  left: calc(var(--to) * 20% + 10% + var(--inset));
  width: calc(var(--length) * 20% - 2 * var(--inset));
  height: calc(var(--level) * var(--rise));
  border: var(--line) solid var(--fill);
  border-bottom: 0;
  border-radius: 1.1rem 1.1rem 0 0;
  transition: border-color 0.3s;
}
.unlogged { --fill: var(--muted-foreground); }

.arrow::before {
  content: "";
  position: absolute;
  bottom: -6px;
  left: calc(var(--line) / -2 - 7px);
  width: 14px;
  height: 10px;
  background: var(--fill);
  clip-path: polygon(0 0, 100% 0, 50% 100%);
}

.label {
  --bar-height: 3px;
  position: absolute;
  z-index: 1;
  top: calc(var(--line) / -2);
  left: 50%;
  display: grid;
  gap: 1px;
  padding: 1px 0.5rem 3px;
  border: 1px solid var(--border);
  border-radius: 6px;
  background: var(--card);
  font-size: 0.72rem;
  font-weight: 600;
  line-height: 1.35;
  white-space: nowrap;
  translate: -50% -50%;
}
/* The middle of this one is over a column, where other arrows come down. */
.two-long .label { left: 21%; }

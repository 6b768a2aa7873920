.stamp {
  display: inline-block;
  padding: 0.1em 0.5em;
  border: 1.5px solid currentColor;
  border-radius: 4px;
  color: var(--tone);
  font-size: 0.68rem;
  font-weight: 700;
  letter-spacing: 0.05em;
  line-height: 1.5;
  text-transform: uppercase;
}

.hours-bar {
  display: flex;
  gap: 2px;
  height: var(--bar-height, 4px);
  overflow: hidden;
  border-radius: 99px;
}
.hours-bar:empty { background: var(--border); }
.hours-bar span { min-width: 3px; background: var(--fill); }

.rounds { display: inline-flex; flex-wrap: wrap; align-items: center; gap: 0 0.45em; }
.dots { display: inline-flex; flex-wrap: wrap; gap: 3px; }
.dots:empty { display: none; }
.dots i { width: 10px; height: 10px; border: 1.5px solid var(--fill); border-radius: 50%; }
.dots .used { background: var(--fill); }

.orders-screen { display: flex; flex-wrap: wrap; align-items: start; justify-content: center; gap: 1rem 2rem; padding-top: 1rem; border-top: 1px solid var(--border); }
aside { display: grid; flex: 1 1 18rem; max-width: 24rem; gap: 1rem; }
.copy { margin-right: auto; }
.waive { font-size: 0.78rem; }
.shown { flex: 99 1 34rem; min-width: 0; max-width: 56rem; }
.toolbar { display: flex; flex-wrap: wrap; gap: 0.4rem; margin-bottom: 0.75rem; }

@media print {
  .orders-screen { display: block; padding: 0; border: 0; }
  .shown { max-width: none; }
  aside, .toolbar { display: none; }
}

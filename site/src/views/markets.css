.so-far { display: flex; flex-wrap: wrap; align-items: center; justify-content: center; gap: 0.2rem 1rem; }
.words { flex: 1 1 18rem; }
h2 { display: inline; margin-inline-end: 0.5rem; font-size: 1.1rem; color: var(--primary); }
p { display: inline; }

.markets { display: flex; gap: 2px; margin: 0; padding: 0; list-style: none; }

li {
  display: grid;
  place-items: center;
  padding: 0.15rem 0.35rem;
  border: 1.5px solid transparent;
  border-radius: var(--radius);
  color: var(--faint-ink);
  font-size: 0.82rem;
  line-height: 1.25;
  white-space: nowrap;
}

li[aria-current="step"] { border-color: var(--ink); background: var(--panel); }
b { display: flex; align-items: center; gap: 0.2rem; }
small { font-size: 0.7rem; color: inherit; }
li.market-opened { color: var(--primary); }
li.market-missed { color: var(--warning-ink); }

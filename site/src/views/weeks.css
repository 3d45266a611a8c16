ol {
  display: grid;
  grid-template-columns: repeat(auto-fit, minmax(min(15rem, 100%), 1fr));
  gap: 0.5rem;
  margin: 0;
  padding: 0;
  list-style: none;
}

.set-week, .summer {
  --rosette: 2rem;
  display: flex;
  align-items: center;
  justify-content: space-between;
  width: 100%;
  padding: 0.5rem 0.8rem;
  border: 2px solid var(--edge);
  border-radius: var(--radius);
  text-align: start;
}

.set-week:hover { background: var(--paper); }
:is(.set-week, .summer)[aria-current="true"] { border-color: var(--primary); background: #e7efd3; }
:is(.set-week, .summer) b { display: block; font: 700 1.05rem var(--font-heading); }
:is(.set-week, .summer) small { color: var(--faint-ink); }
.summer .row { margin-block: 0.4rem 0.2rem; }

.surprise { display: flex; align-items: center; justify-content: space-between; gap: 1rem; }
.surprise button { flex: none; }

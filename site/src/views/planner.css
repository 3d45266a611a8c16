.planner { display: flex; flex-wrap: wrap; gap: 0.6rem 1rem; min-height: var(--planner-height); outline: none; }
.choice { display: grid; grid-template-rows: auto 1fr; flex: auto; gap: 0.4rem; }

h3 { display: flex; flex-wrap: wrap; align-items: center; gap: 0 0.4rem; font-size: 1rem; }
h3 small { font: 0.78rem var(--font-sans); color: var(--faint-ink); }

.narration { display: grid; flex: 1; grid-template-rows: 1fr auto; place-items: center; }
.narration p { font: italic 1.3rem/1.3 var(--font-heading); text-align: center; text-wrap: balance; }

.tiles { display: grid; grid-auto-flow: column; grid-auto-columns: 1fr; gap: 2px; }

.tile {
  display: grid;
  place-items: center;
  place-content: center;
  gap: 0;
  padding: 0.2rem 0.1rem;
  border: 2px solid transparent;
  border-radius: var(--radius);
  font-size: 0.74rem;
  transition: background 0.15s;
}

.tile:enabled:hover { background: #f3e8cd; }
.tile small { height: 0; font-size: 0.7rem; font-style: italic; line-height: 0.6; }
.tile[aria-pressed="true"] { border-color: var(--primary); background: #e7efd3; }

.favorite { width: 2rem; height: 5px; border-radius: 3px; box-shadow: 0 0 0 1px #43342a44; }

.patch {
  width: 2.4rem;
  height: 1.6rem;
  margin-block: 0.36rem;
  border: 1.5px solid var(--ink);
  border-radius: 55% 45% 50% 45% / 60% 50% 45% 50%;
}

.barn { display: grid; grid-template-columns: repeat(4, 1fr); gap: 0.5rem; }

.stall {
  padding: 2px;
  border: solid #9a5a3e;
  border-width: 5px 5px 0;
  border-radius: 14px 14px 3px 3px;
  background: linear-gradient(#f3e2b8 62%, #ecd383 62%);
}

.go {
  flex: 1 0 6rem;
  max-width: 8rem;
  flex-direction: column;
  height: auto;
  padding: 0.6rem;
  white-space: normal;
}

.go.night { background: #3d4470; }

@container stage (width < 800px) {
  .go { flex: 1 0 100%; flex-direction: row; max-width: none; }
}

@container stage (width < 520px) {
  .herd { grid-auto-flow: row; grid-template-columns: repeat(4, 1fr); }
  .barn { grid-template-columns: repeat(2, 1fr); }
}

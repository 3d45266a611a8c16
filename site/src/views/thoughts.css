header { --portrait: 3.6rem; display: flex; align-items: start; gap: 0.6rem; min-height: 4.4rem; }
header p { font-size: 0.85rem; line-height: 1.3; }
h2 { font-size: 1.15rem; }
h2 small { padding: 0.1rem 0.5rem; border-radius: 1rem; font: 0.75rem var(--font-sans); color: inherit; }

ol { margin: 0.2rem 0 0.4rem; padding: 0; list-style: none; }

li {
  display: grid;
  grid-template-columns: 6.8rem 1fr 1.3rem;
  align-items: center;
  padding: 0.12rem 0.4rem;
  border-radius: 6px;
  font-size: 0.82rem;
}

li.here { background: #f3e8cd; }
li small { color: var(--faint-ink); font-size: 0.72rem; font-style: italic; }
li b { text-align: end; }

.bar { display: flex; }

.part {
  width: calc(var(--worth) * var(--unit));
  min-width: 0.7rem;
  border-radius: 4px;
  box-shadow: 0 0 0 1px var(--panel);
  font-size: 0.7rem;
  line-height: 1rem;
  text-align: center;
  white-space: nowrap;
  transition: width 0.3s;
}

.ground { background: #b4cd7f; }
.road { background: #dcc9a0; }
.shade { background: #93cbc6; }
.friends { background: #f0a9b5; }

/* A reason against a place stands apart, after the bar, so that it hides no reason for it. */
.against { background: #fffdf8; outline: 1px dashed #b39a66; outline-offset: -1px; font-weight: 700; }
.part.against { flex: none; width: 1.2rem; }
.part + .against { margin-inline-start: 0.25rem; }

.key { display: flex; justify-content: space-around; font-size: 0.72rem; color: var(--faint-ink); }
.key i { display: inline-block; margin-inline-end: 0.3em; padding: 0.4em; border-radius: 3px; }

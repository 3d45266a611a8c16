.calendar { display: flex; gap: 2px; margin: 0; padding: 0; list-style: none; }

li {
  display: grid;
  grid-template-columns: auto auto;
  place-content: center;
  place-items: center;
  gap: 0 0.2rem;
  padding: 0.2rem clamp(0.1rem, 0.6vw, 0.5rem);
  border: 1.5px solid transparent;
  border-radius: var(--radius);
  font-size: 0.82rem;
  line-height: 1.25;
  white-space: nowrap;
}

li[aria-current="date"] { border-color: var(--ink); background: var(--panel); }
small { grid-column: span 2; font-size: 0.7rem; color: var(--faint-ink); }
span { display: flex; }
.past b { font-weight: 400; text-decoration: line-through; }
.market { color: var(--primary); }
.weather-cloudy { color: #66788c; }
.weather-sunny { color: #b57d0a; }
.weather-scorching { color: #c7481f; }

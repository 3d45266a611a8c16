.ending { display: flex; flex: 1; flex-wrap: wrap; align-items: center; gap: 0.8rem; padding: 0.5rem; }
.verdict { flex: 1 1 14rem; }
h3 { font-size: 1.5rem; }
.ending .row { max-width: 20.5rem; justify-content: end; }

.lesson { --portrait: 3.2rem; display: flex; align-items: start; gap: 0.8rem; }
h3 { font-size: 1.1rem; }

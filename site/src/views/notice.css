.notice { width: min(38rem, 100vw - 1.5rem); max-width: none; border: 2px solid var(--ink); }
header { display: flex; align-items: center; justify-content: space-between; }
h2 { font-size: 1.5rem; }

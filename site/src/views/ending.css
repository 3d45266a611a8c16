.ending { display: flex; flex: 1; flex-wrap: wrap; align-items: center; gap: 0.8rem; padding: 0.5rem; }
.verdict { flex: 1 1 14rem; }
h3 { font-size: 1.5rem; }

.rosette { width: var(--rosette, 3.6rem); height: auto; flex: none; }
.ribbon-blue { fill: #5b8fd0; }
.ribbon-red { fill: #d8503c; }
.ribbon-unearned { fill: var(--edge); opacity: 0.3; }

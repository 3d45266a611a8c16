section { display: grid; grid-template-rows: auto 1fr; align-items: center; }
header { display: flex; align-items: baseline; gap: 0.7rem; }
h2 { margin-inline-end: auto; font-size: 1.15rem; }
small { font-size: 0.72rem; color: var(--faint-ink); }
small::before { content: ""; display: inline-block; margin-inline-end: 0.3em; vertical-align: middle; }
.road-key::before { padding: 4px; border: 2px dashed var(--warning-ink); border-radius: 50%; }
.tonight-key::before { padding: 2px 8px; background: #565fa8; }

svg { display: block; width: 100%; max-width: 30rem; margin-inline: auto; user-select: none; }
text { font-size: 12.5px; font-weight: 700; text-anchor: middle; fill: var(--ink); }

.tie, .count { --color: var(--heart); }
.tonight { --color: #565fa8; }
.tie { stroke: var(--color); opacity: 0.3; transition: opacity 0.2s, stroke-width 0.8s; }
.tie.hers { opacity: 1; }
.count path { fill: var(--panel); stroke: var(--color); }
.count.hers path { fill: var(--color); stroke: var(--panel); }
.count.hers text { fill: white; }

.node { cursor: pointer; outline: none; }
.node circle { fill: #e7efd3; stroke: #a9c288; stroke-width: 2; }
.node text { stroke: var(--panel); stroke-width: 3; paint-order: stroke; }
.node.in-road circle { fill: #f6e3cf; stroke: var(--warning-ink); stroke-dasharray: 6 3.8; }
.node[aria-pressed="true"] circle { fill: #ffe07a; }
.node:focus-visible circle { stroke: var(--ink); stroke-width: 3.5; }

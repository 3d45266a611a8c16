@import "stet/look";

@palette { color: #3f6b3a; gray: warm }

:root {
  --ink: #43342a;
  --faint-ink: #6f5e4e;
  --paper: #f6eedb;
  --panel: #fffaf0;
  --edge: #e0d2b4;
  --heart: #c2415c;
  --warning-ink: #a8431f;
  --background: var(--paper);
  --foreground: var(--ink);
  --secondary: var(--paper);
  --card: var(--panel);
  --popover: var(--panel);
  --radius: 10px;
  --font-heading: "Iowan Old Style", "Palatino Linotype", Palatino, Georgia, serif;
  color-scheme: light;
}

h1, h2, h3 { margin: 0; font-family: var(--font-heading); letter-spacing: 0; }
[role="alertdialog"] h2 { margin-block-end: 1rem; font-size: 1.5rem; }

.panel { padding: 0.7rem 0.8rem; border: 1px solid var(--edge); border-radius: 16px; background: var(--panel); }

.ground-clover { background: #8dbb68; }
.ground-straw { background: #ecd383; }
.ground-mud { background: #c0a57f; }
.ground-sand { background: #f3d5a5; }
.ground-cobbles { background: #c8bfae; }

/* Every drawing has the same outline and shadow. */
.inked { stroke: var(--ink); stroke-width: 1.8; stroke-linejoin: round; stroke-linecap: round; }
.shadow { fill: #2c3a1c26; stroke: none; }

@media (prefers-reduced-motion: reduce) {
  * { animation: none !important; transition: none !important; }
}

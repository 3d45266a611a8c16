.map { display: block; width: 100%; user-select: none; }
text { fill: var(--ink); stroke: none; text-anchor: middle; }

.sky { fill: transparent; transition: fill 1.2s; }
.cloudy .sky { fill: #5d728c2b; }
.scorching .sky { fill: #ffbe3d1c; }
.at-dusk .sky { fill: #7a356638; }
.at-night .sky { fill: #131a4aa0; }
.at-dusk, .at-night { --window: #ffe27a; }

.sky, .sign, .trail, .daydream { pointer-events: none; }

.sign text {
  font: italic 22px var(--font-heading);
  stroke: #fffaf0bb;
  stroke-width: 4;
  stroke-linejoin: round;
  paint-order: stroke;
}

.sign .ground { font: 14px var(--font-sans); }

.pasture ellipse { fill: transparent; transition: fill 0.3s; }
.pasture.open { cursor: pointer; }
.pasture.shaded ellipse { fill: #14424a38; }

@media (hover: hover) {
  .pasture.open:not(.shaded):hover ellipse { fill: #14424a18; }
}

.closure rect { fill: var(--panel); }
.closure text { fill: var(--warning-ink); font-size: 17px; font-weight: 700; }

.trail { fill: #fffaf055; stroke: var(--heart); stroke-width: 4; stroke-dasharray: 1 10; stroke-linecap: round; }
.trail path { animation: march 0.7s linear infinite; }
.daydream { fill: white; font-size: 16px; }
.pop { animation: pop 0.35s cubic-bezier(0.3, 1.5, 0.6, 1); }

@container stage (width < 520px) {
  .sign text { font-size: 28px; }
  .sign .ground { font-size: 15px; }
  .daydream { font-size: 19px; }
}

@keyframes march {
  to { stroke-dashoffset: -11; }
}

@keyframes pop {
  from { scale: 0.3; opacity: 0; }
}

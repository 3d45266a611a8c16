.map { display: block; width: 100%; user-select: none; }
.mirrored { scale: -1 1; }

text { fill: var(--ink); text-anchor: middle; }

.name, .sign > text {
  stroke: #fffaf0dd;
  stroke-width: 5;
  stroke-linejoin: round;
  paint-order: stroke;
}

.name { font-size: 17px; font-weight: 700; }
.sign > text { font: italic 20px var(--font-heading); }

.mirrored { scale: -1 1; }

/* These times match those in story.stet. */
.cart { pointer-events: none; transition: translate 0.7s linear; }
.cow { cursor: pointer; outline: none; transition: translate 1.6s ease-in-out, opacity 0.4s; }
.cow.away { opacity: 0; }

.halo { fill: transparent; stroke-width: 3; }
.cow:hover .halo { fill: #fffaf077; }
.cow[aria-pressed="true"] .halo { fill: #fff2b8; stroke: #d9a520; }
.cow:focus-visible .halo { stroke: var(--ink); }

.name {
  fill: var(--ink);
  stroke: #fffaf0dd;
  stroke-width: 5;
  stroke-linejoin: round;
  paint-order: stroke;
  font-size: 17px;
  font-weight: 700;
  text-anchor: middle;
}

.snore { fill: #3d4470; font: italic 700 24px var(--font-heading); }
.heart { fill: #e8607c; stroke: white; stroke-width: 1.5; }
.drifting { animation: drift 3s linear infinite; }
.shine { fill: white; stroke: #d9a520; stroke-width: 1.5; animation: twinkle 0.7s infinite alternate; }

@container stage (width < 520px) {
  .name { font-size: 25px; }
}

@keyframes drift {
  from { opacity: 0; scale: 0.6; }
  25% { opacity: 1; }
  to { opacity: 0; translate: 16px -42px; scale: 1.3; }
}

@keyframes twinkle {
  from { scale: 0.5; }
  to { scale: 1.2; }
}

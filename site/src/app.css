/* The page is only as wide as lets the map and the planner fit in the window's height. All but the
   map needs under 17rem of that, and the 3rem is the padding and the gap before the side panels. */
.page {
  --map-aspect: var(--map-width) / var(--map-height); /* These come from art/layout.stet. */
  --side: clamp(22.5rem, min(27vw, 48dvh), 31rem);
  max-width: max(76rem, (100dvh - 17rem) * var(--map-aspect) + var(--side) + 3rem);
  margin-inline: auto;
  padding: 0.5rem 1rem;
}

header { display: flex; flex-wrap: wrap; align-items: center; gap: 0.3rem 1.5rem; margin-bottom: 0.4rem; }
h1 { font-size: 1.7rem; }

main { display: grid; grid-template-columns: minmax(0, 1fr) var(--side); gap: 1rem; }
.stage { container: stage / inline-size; display: grid; gap: 0.6rem; align-content: start; }

aside {
  display: grid;
  grid-template-columns: repeat(auto-fit, minmax(min(19rem, 100%), 1fr));
  gap: 0.6rem;
}

.introduction { min-height: 2.7rem; line-height: 1.35; }
.introduction h2 { display: inline; margin-inline-end: 0.5rem; font-size: 1.1rem; color: var(--primary); }
.introduction p { display: inline; }

@media (width < 1000px) {
  .page { padding-inline: 0.6rem; }
  main { grid-template-columns: minmax(0, 1fr); }
  header { justify-content: center; }
}

/* The page is only as wide as lets the map and the planner fit in the window's height. */
.page {
  --side: clamp(22.5rem, min(27vw, 48dvh), 31rem);
  max-width: max(76rem, (100dvh - 17rem) * 1200 / 760 + var(--side) + 3rem);
  margin-inline: auto;
  padding: 0.5rem 1rem;
}

header { display: flex; flex-wrap: wrap; align-items: center; gap: 0.3rem 1.5rem; margin-bottom: 0.4rem; }
h1 { font-size: 1.7rem; }

main { display: grid; grid-template-columns: minmax(0, 1fr) var(--side); gap: 1rem; }
.stage { container: stage / inline-size; display: grid; gap: 0.6rem; align-content: start; }

aside {
  display: grid;
  grid-template-columns: repeat(auto-fit, minmax(min(19rem, 100%), 1fr));
  gap: 0.6rem;
}

.introduction { min-height: 2.7rem; line-height: 1.35; }
.introduction h2 { display: inline; margin-inline-end: 0.5rem; font-size: 1.1rem; color: var(--primary); }
.introduction p { display: inline; }

.frame { position: relative; overflow: hidden; border: 2px solid var(--ink); border-radius: 16px; }

/* Zoom buttons that can't be used would only cover the map, but hiding one would lose its focus. */
.frame :global(button:is(:disabled, [aria-disabled="true"]):not(:focus-visible)) { display: none; }

.map-and-planner { display: grid; gap: 0.6rem; scroll-margin-block: 0.4rem; }

/* A story leaves room for its longest caption, so that nothing moves from one to the next. */
.story { --caption-room: max(8.3rem, 20rem - 25cqw); grid-template-rows: auto minmax(var(--caption-room), auto); }
.story .frame { width: min(100%, (100svh - var(--caption-room) - 1.4rem) * 1200 / 760); margin-inline: auto; }

.road-report {
  position: absolute;
  inset: 0 auto auto 0;
  padding: 0.2rem 0.8rem;
  border-end-end-radius: 12px;
  background: var(--warning-ink);
  color: white;
  font-size: clamp(0.7rem, 1.7cqw, 0.95rem);
  font-weight: 700;
  transition: background 0.5s;
}

.road-report.clear { background: var(--primary); }

@media (width >= 1000px) {
  .frame { width: 100%; max-width: max(40rem, (100dvh - 16.2rem) * 1200 / 760); margin-inline: auto; }
}

@media (width < 1000px) {
  .page { padding-inline: 0.6rem; }
  main { grid-template-columns: minmax(0, 1fr); }
  header { justify-content: center; }
}

/* In a short window the caption goes beside the map, whose names then go by its own width. */
@media (height < 30rem) and (orientation: landscape) {
  .story {
    --height: calc(100svh - 0.8rem);
    grid-template: var(--height) / min(100% - 13.6rem, var(--height) * 1200 / 760) 1fr;
  }

  .story .frame { container: stage / inline-size; align-self: center; width: 100%; max-width: none; }
}

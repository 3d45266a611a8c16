.map-and-planner {
  --planner-height: 8.3rem; /* It gets at least this, which fits a morning's choices in one row. */
  --planner-gap: 0.6rem;
  --window-margin: 0.4rem;
  display: grid;
  gap: var(--planner-gap);
  scroll-margin-block: var(--window-margin);
}

.frame { position: relative; overflow: hidden; border: 2px solid var(--ink); border-radius: 16px; }

/* Zoom buttons that can't be used would only cover the map, but hiding one would lose its focus. */
.frame :global(button:is(:disabled, [aria-disabled="true"]):not(:focus-visible)) { display: none; }

.road-report {
  position: absolute;
  inset: 0 auto auto 0;
  padding: 0.2rem 0.8rem;
  border-end-end-radius: 12px;
  background: var(--warning-ink);
  color: white;
  font-size: clamp(0.7rem, 1.7cqw, 0.95rem);
  font-weight: 700;
  transition: background 0.5s;
}

.road-report.clear { background: var(--primary); }

/* The header, the introduction and the planner take about 16.2rem of a wide window's height. */
@media (width >= 1000px) {
  .frame { width: 100%; max-width: max(40rem, (100dvh - 16.2rem) * var(--map-aspect)); margin-inline: auto; }
}

/* A story leaves room for its longest caption, so that nothing moves from one to the next, and the
   map gets the height that's left. A narrower caption takes more lines, so its room grows from the
   planner's usual height, in a stage that's 47rem wide, to 15rem on the narrowest phone. That's a
   fit and not an exact sum, so page_tests/window.tests tries it. */
.story {
  --story-height: calc(100svh - 2 * var(--window-margin));
  --caption-room: max(var(--planner-height), 20rem - 25cqw);
  grid-template-rows: auto minmax(var(--caption-room), auto);
}

.story .frame {
  width: min(100%, (var(--story-height) - var(--caption-room) - var(--planner-gap)) * var(--map-aspect));
  margin-inline: auto;
}

/* In a short window the caption goes beside the map, whose names then go by its own width. */
@media (height < 30rem) and (orientation: landscape) {
  .story {
    --caption-width: 13rem; /* It gets at least this, so that the longest fits a window 375px high. */
    --map-column: min(100% - var(--caption-width) - var(--planner-gap), var(--story-height) * var(--map-aspect));
    grid-template: var(--story-height) / var(--map-column) 1fr;
  }

  .story .frame { container: stage / inline-size; align-self: center; width: 100%; max-width: none; }
}

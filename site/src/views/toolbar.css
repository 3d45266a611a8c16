.toolbar { display: flex; flex-wrap: wrap; justify-content: center; }
button { gap: 0.3rem; padding-inline: clamp(0.25rem, 0.8vw, 0.6rem); }

@media (width >= 1000px) {
  .toolbar { margin-inline-start: auto; }
}

@media (width < 500px) {
  button { flex-direction: column; gap: 0; height: auto; padding: 0.2rem 0.7rem; font-size: 0.8rem; }
}

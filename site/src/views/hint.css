.saying {
  --portrait: 4.5rem;
  display: flex;
  align-items: center;
  gap: 1rem;
  font: italic 1.3rem/1.3 var(--font-heading);
}

footer { display: flex; flex-wrap: wrap; justify-content: end; gap: 0.5rem; }

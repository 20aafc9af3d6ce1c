.shelf { display: flex; gap: 0.4rem; justify-content: center }

.pile {
  display: grid;
  flex: 0 1 5.6rem;
  min-width: 0;
  gap: 0;
  justify-items: center;
  padding: 0.35rem;
  border: 1px solid transparent;
  border-radius: 0.6rem;
  font-size: 0.82rem;
  line-height: 1.25;
}

.pile[aria-pressed="true"] { border-color: var(--gold); background: rgb(245 192 74 / 0.1) }
.pile svg { width: 3.8rem; height: auto }
small { color: var(--soft) }

.dust { fill: none; stroke: var(--soft); stroke-width: 30; stroke-dasharray: 110 }

@media (width <= 860px), (height < 640px) {
  .pile { padding-block: 0.1rem; font-size: 0.75rem; line-height: 1.15 }
  .pile small { font-size: inherit }
  .pile svg { width: 2.8rem }
}

@media (width < 740px), (width <= 860px) and (orientation: portrait) {
  .shelf { flex-direction: column; gap: 0 }
  .pile { flex: none }
}

/* The stack has to be no taller than the sliders beside it. */
@media (width < 740px) and (height < 740px) {
  .pile svg { width: 2rem }
}

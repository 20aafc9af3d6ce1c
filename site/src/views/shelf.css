.shelf { display: flex; gap: 0.4rem; justify-content: center }

.pile {
  display: grid;
  flex: 0 1 5.6rem;
  min-width: 0;
  gap: 0;
  justify-items: center;
  padding: 0.35rem;
  border: 1px solid transparent;
  border-radius: 0.6rem;
  font-size: 0.82rem;
  line-height: 1.25;
}

.pile[aria-pressed="true"] { border-color: var(--gold); background: rgb(245 192 74 / 0.1) }
.pile svg { width: 3.8rem; height: auto }
small { color: var(--soft) }

.dust { fill: none; stroke: var(--soft); stroke-width: 30; stroke-dasharray: 110 }

/* The look gives what's chosen the theme's highlight, and leaves any color of ours in force there. */
@media (forced-colors: active) {
  .pile[aria-pressed="true"] { border-color: Highlight; background: Highlight; opacity: 1 }
  small { color: inherit }
}

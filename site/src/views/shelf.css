.shelf { display: flex; gap: 0.4rem; justify-content: center }

.pile {
  display: grid;
  flex: 0 1 5.6rem;
  min-width: 0;
  gap: 0;
  justify-items: center;
  padding: 0.35rem;
  border: 1px solid transparent;
  border-radius: 0.6rem;
  font-size: 0.82rem;
  line-height: 1.25;
}

.pile[aria-pressed="true"] { border-color: var(--gold); background: rgb(245 192 74 / 0.1) }
.pile svg { width: 3.8rem; height: auto }
small { color: var(--soft) }

.dust { fill: none; stroke: var(--soft); stroke-width: 30; stroke-dasharray: 110 }

@media (width <= 53.75em), (height < 40em) {
  .pile { padding-block: 0.1rem; font-size: max(0.75rem, 14px); line-height: 1.15 }
  .pile small { font-size: inherit }
  .pile svg { width: 2.8rem }
}

/* That floor is for a window that only the font has made small, so that no words shrink. */
@media (width <= 860px), (height < 640px) {
  .pile { font-size: 0.75rem }
}

@media (width < 46.25em), (width <= 53.75em) and (orientation: portrait) {
  .shelf { flex-direction: column; gap: 0 }
  .pile { flex: none }
}

/* The stack has to be no taller than the sliders beside it. */
@media (width < 46.25em) and (height < 46.25em) {
  .pile svg { width: 2rem }
}

@media (360px <= width < 22.5em) {
  .shelf { flex-direction: row }
  .pile { flex: 0 1 5.6rem; padding-inline: 0 }
}

/* The look gives what's chosen the theme's highlight, and leaves any color of ours in force there. */
@media (forced-colors: active) {
  .pile[aria-pressed="true"] { border-color: Highlight; background: Highlight; opacity: 1 }
  small { color: inherit }
}

header { display: flex; align-items: baseline; justify-content: space-between; flex-wrap: wrap; gap: 0 0.5rem; margin: 0 }
h2 { font-size: 1.35rem }

.best { margin-inline-end: auto; font-size: 0.9rem }

.tally { color: var(--gold); font-weight: 600; font-variant-numeric: tabular-nums }

/* It has room for its longest remark, so that nothing shifts under a finger when that changes. */
.remark { min-height: 3lh; margin-top: 0.25rem; color: var(--soft); font: italic 1.08rem/1.35 var(--font-heading) }

@media (width <= 32.5em), (width <= 53.75em) and (height < 53.75em), (height < 40em) {
  h2 { font-size: max(1.1rem, 22px) }
  .best { font-size: 0.7rem }
  header:has(.best) > * { line-height: 1.15 }
  .remark { margin: 0; font-size: max(0.95rem, 17.5px) }
}

/* The floors above are for a window that only the font has made small, so that no words shrink. */
@media (width <= 520px), (width <= 860px) and (height < 860px), (height < 640px) {
  h2 { font-size: 1.1rem }
  .remark { font-size: 0.95rem }
}

/* A commission's lines are closer together, which leaves room for the finder. */
@media (width <= 53.75em), (height < 40em), (width >= 61.25em) {
  header:has(.best) + .remark { line-height: 1.15 }
}

/* On an upright screen these are in the game's own grid, with the label under the mosaic. */
@media (width < 46.25em), (width <= 53.75em) and (orientation: portrait) {
  header { grid-area: label; position: relative; display: block; text-align: center }
  h2, .best, .tally { margin: 0 }
  .remark { grid-area: remark }
}

@media (width >= 46.25em) and (height < 40em), (46.25em <= width <= 53.75em) and (orientation: landscape) {
  .remark { min-height: 4lh }
}

/* This is in pixels for the same reason as those floors. */
@media (width >= 740px) and (height < 640px), (740px <= width <= 860px) and (orientation: landscape) {
  .tally { font-size: 0.875rem }
}

@media (360px <= width < 22.5em) {
  .remark { min-height: 4lh }
}

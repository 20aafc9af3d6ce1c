header { display: flex; align-items: baseline; justify-content: space-between; gap: 1rem; margin: 0 }
h2 { font-size: 1.35rem }

.tally { color: var(--gold); font-weight: 600; font-variant-numeric: tabular-nums }

/* It has room for its longest remark, so that nothing shifts under a finger when that changes. */
.remark { min-height: 3lh; margin-top: 0.25rem; color: var(--soft); font: italic 1.08rem/1.35 var(--font-heading) }

@media (width <= 520px), (width <= 860px) and (height < 860px), (height < 640px) {
  h2 { font-size: 1.1rem }
  .remark { margin: 0; font-size: 0.95rem }
}

/* On an upright screen these are in the game's own grid, with the label under the mosaic. */
@media (width < 740px), (width <= 860px) and (orientation: portrait) {
  header { grid-area: label; position: relative; display: block; text-align: center }
  h2, .tally { margin: 0 }
  .remark { grid-area: remark }
}

@media (width >= 740px) and (height < 640px), (740px <= width <= 860px) and (orientation: landscape) {
  header { gap: 0.5rem }
  .tally { font-size: 0.875rem }
  .remark { min-height: 4lh }
}

header { display: flex; align-items: baseline; justify-content: space-between; flex-wrap: wrap; gap: 0 0.5rem; margin: 0 }
h2 { font-size: 1.35rem }

.best { margin-inline-end: auto; font-size: 0.9rem }

.tally { color: var(--gold); font-weight: 600; font-variant-numeric: tabular-nums }

/* It has room for its longest remark, so that nothing shifts under a finger when that changes. */
.remark { min-height: 3lh; margin-top: 0.25rem; color: var(--soft); font: italic 1.08rem/1.35 var(--font-heading) }

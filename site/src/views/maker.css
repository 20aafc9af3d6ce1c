header { display: flex; align-items: baseline; justify-content: space-between; gap: 1rem; margin: 0 }
h2 { font-size: 1.35rem }

.tally { color: var(--gold); font-weight: 600; font-variant-numeric: tabular-nums }

/* It has room for its longest remark, so that nothing shifts under a finger when that changes. */
.remark { min-height: 3lh; margin-top: 0.25rem; color: var(--soft); font: italic 1.08rem/1.35 var(--font-heading) }

@media (max-width: 520px) {
  h2 { font-size: 1.1rem }
  .remark { margin: 0; font-size: 0.95rem }
}

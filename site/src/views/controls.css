.controls { display: grid; gap: 0.7rem }

label { grid-template-columns: auto 1fr; gap: 0.15rem 0.5rem; align-items: baseline }
input { grid-column: 1 / -1; width: 100% }

.name { font-weight: 600 }
.reading { color: var(--soft); font-weight: 400; font-variant-numeric: tabular-nums; text-align: end }

#go { min-height: 2.9rem; font-size: 1.05rem; font-weight: 700 }

@media (max-width: 53.75em), (max-height: 43.75em) {
  .controls { gap: 0.25rem }
  label { row-gap: 0 }
}

@media (width < 46.25em) and (height < 46.25em), (height < 27.5em) {
  .controls { gap: 0 }
  label { line-height: 1.15 }
  #go { min-height: 2.75rem; margin-top: 0.15rem }
}

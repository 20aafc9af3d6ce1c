.controls { display: grid; gap: 0.7rem }

label { grid-template-columns: auto 1fr; gap: 0.15rem 0.5rem; align-items: baseline }
input { grid-column: 1 / -1; width: 100% }

.name { font-weight: 600 }
.reading { color: var(--soft); font-weight: 400; font-variant-numeric: tabular-nums; text-align: end }

#go { min-height: 2.9rem; font-size: 1.05rem; font-weight: 700 }

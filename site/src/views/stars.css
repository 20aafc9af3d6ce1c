.stars { display: inline-flex; gap: 0.08em; color: #7d6b5c }
.stars span { display: flex }
.stars :global(svg) { width: 1em; height: 1em }
.earned { color: var(--gold) }
.earned :global(svg) { fill: currentColor }

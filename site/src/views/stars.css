.stars { display: inline-flex; gap: 0.08em; color: #7d6b5c }
.stars span { display: flex }
.stars :global(svg) { width: 1em; height: 1em }
.earned { color: var(--gold) }
.earned :global(svg) { fill: currentColor }

.total { align-items: center; gap: 0.2em; color: var(--gold); font-weight: 600; line-height: 1 }
.total :global(svg) { fill: currentColor }

/* Our own colors would otherwise stay on a chosen tab. An earned star is still the one that's filled. */
@media (forced-colors: active) {
  .stars, .earned { color: inherit }
}

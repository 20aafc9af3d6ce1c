circle { fill: var(--ink); stroke: var(--chalk); stroke-width: 9 }
text { fill: var(--chalk); font: 700 96px var(--font-sans); text-anchor: middle }
circle, text { scale: var(--tag-scale, 1) }

#bench {
  display: block;
  width: 100%;
  overflow: visible;
  background: radial-gradient(closest-side, #17110e 78%, transparent);
  cursor: grab;
  touch-action: none;
  user-select: none;
}

path { stroke-linecap: round; stroke-linejoin: round }

.chip { fill: #d3b88c; stroke: #6b5233; stroke-width: 8 }
.pit { fill: #6b5233 }
.stress { fill: rgb(30 15 5 / 0.16); stroke: rgb(30 15 5 / 0.5); stroke-width: 7 }

.chalk-shadow { stroke: #2a1d18; stroke-width: 50; opacity: 0.7 }
.chalk { stroke: var(--chalk); stroke-width: 23 }

.cracks { fill: none; stroke: #120c09; stroke-width: 22 }

.last-strike { fill: var(--ink); stroke: var(--aim); stroke-width: 16 }
.orbit { fill: none; stroke: var(--aim); stroke-width: 14; stroke-dasharray: 0 44; stroke-linecap: round }
.halo { stroke: var(--ink); stroke-width: 62 }
.starts { stroke: var(--aim); stroke-width: 30 }

/* The numbers lie over the marks, whose blue is drawn again faintly so that it shows through them. */
.glimmer { --ink: transparent; opacity: 0.35; pointer-events: none }

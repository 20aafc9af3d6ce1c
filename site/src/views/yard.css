#yard {
  display: block;
  width: 100%;
  border-radius: 0.7rem;
  box-shadow: 0 10px 28px rgb(0 0 0 / 0.4);
  cursor: move;
  touch-action: none;
  user-select: none;
}

.band rect { fill: transparent; stroke: rgb(140 95 50 / 0.13); transition: fill 0.15s }
.band text { fill: #82603c; font: italic 13px var(--font-heading); text-anchor: end }
.reached rect { fill: rgb(255 255 255 / 0.4) }
.reached text { fill: #4a2c12; font-weight: 700 }

.arc { fill: none; stroke: #5a3a22; stroke-width: 3; stroke-dasharray: 0 9; stroke-linecap: round }
.landing { opacity: 0.62 }
.shadow { fill: rgb(60 25 5 / 0.22) }

.point, .handle circle { fill: var(--aim); stroke: var(--ink); stroke-width: 1.5 }
.handle path { fill: none; stroke: var(--ink); stroke-width: 1.5; stroke-linecap: round; stroke-linejoin: round }

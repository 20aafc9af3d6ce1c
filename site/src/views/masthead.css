header { display: flex; align-items: center; justify-content: space-between; gap: 0 0.5rem }

h1 { margin: 0; font-size: clamp(1.2rem, min(2.2vw, 4.5dvh), 1.8rem); white-space: nowrap }
h1 em { color: var(--gold); font-weight: 400 }

/* The tabs close up when there's little room. */
.choices { flex: 0 1 31rem; justify-content: space-around; gap: 0; margin: 0; border: 0; box-shadow: none }
.choices :global([role="tab"]) { padding-inline: min(0.25rem, 0.8vw) }
.choice { display: grid; justify-items: center; line-height: 1.25 }
.choice small { font-size: 0.7rem }
.short { display: none }
.tools { display: flex; flex: none }

@media (width <= 53.75em), (height < 40em) {
  header { --control-height: 2rem; column-gap: 0 }
  .tools { --control-height: 2.25rem }
}

@media (width <= 53.75em) and (orientation: landscape), (height < 27.5em), (53.75em < width < 60em) and (pointer: coarse) {
  .wide-only { display: none }
}

@media (width < 46.25em), (width <= 53.75em) and (orientation: portrait) {
  header { flex-wrap: wrap }
  .choices { order: 1; flex-basis: 100% }
  .choice-title { font-size: min(1em, 3.9vw) }
}

/* A phone has no room for the sixth tab's whole name, though a screen reader still gives it. */
@media (width < 30em), (46.25em <= width < 50em) and (orientation: landscape) and (pointer: coarse) {
  .full { position: absolute; width: 1px; height: 1px; overflow: hidden; clip-path: inset(50%) }
  .short { display: block }
}

@media (360px <= width < 22.5em) {
  header { justify-content: center }
  .choices { display: grid; grid-template-columns: repeat(3, 1fr) }
  .choice-title { font-size: 1em }
}

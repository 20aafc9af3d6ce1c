header { display: flex; align-items: center; justify-content: space-between; gap: 0 1rem }

h1 { margin: 0; font-size: clamp(1.2rem, min(2.2vw, 4.5dvh), 1.8rem) }
h1 em { color: var(--gold); font-weight: 400 }

.choices { flex: none; margin: 0; border: 0; box-shadow: none }
.choice { display: grid; justify-items: center; line-height: 1.25 }
.choice small { font-size: 0.7rem }
.tools { display: flex }

@media (width <= 860px), (height < 640px) {
  header { --control-height: 2rem; column-gap: 0 }
  .tools { --control-height: 2.25rem }
}

@media (width <= 860px) and (orientation: landscape), (height < 440px) {
  .wide-only { display: none }
}

@media (width < 740px), (width <= 860px) and (orientation: portrait) {
  header { flex-wrap: wrap }
  .choices { order: 1; flex-basis: 100%; justify-content: space-around; gap: 0 }
  .choice-title { font-size: min(1em, 4vw) }
}

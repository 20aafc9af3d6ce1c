header { display: flex; flex-wrap: wrap; align-items: center; justify-content: space-between; gap: 0 1rem }

h1 { margin: 0; font-size: clamp(1.2rem, 2.2vw, 1.8rem) }
h1 em { color: var(--gold); font-weight: 400 }

.choices { margin: 0; border: 0; box-shadow: none }
.choice { display: grid; justify-items: center; line-height: 1.25 }
.choice small { font-size: 0.7rem }
.tools { display: flex }

@media (max-width: 860px) {
  header { column-gap: 0 }
  .choices { order: 1; flex-basis: 100%; justify-content: space-around; gap: 0 }
}

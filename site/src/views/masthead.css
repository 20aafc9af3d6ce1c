header { display: flex; align-items: center; justify-content: space-between; gap: 0 0.5rem }

h1 { margin: 0; font-size: clamp(1.2rem, min(2.2vw, 4.5dvh), 1.8rem); white-space: nowrap }
h1 em { color: var(--gold); font-weight: 400 }

/* The tabs close up when there's little room. */
.choices { flex: 0 1 31rem; justify-content: space-around; gap: 0; margin: 0; border: 0; box-shadow: none }
.choices :global([role="tab"]) { padding-inline: min(0.25rem, 0.8vw) }
.choice { display: grid; justify-items: center; line-height: 1.25 }
.choice small { font-size: 0.7rem }
.short { display: none }
.tools { display: flex; flex: none }

.workshop {
  display: grid;
  /* The width follows the window's height, so that the whole game is in view. */
  grid-template-columns: minmax(0, max(56rem, 176dvh - 9rem));
  align-content: start;
  justify-content: center;
  gap: 0.8rem;
  min-height: 100dvh;
  overflow: clip;
  padding: 0.8rem 1.5rem;
  background: radial-gradient(110% 90% at 70% 15%, #46342a, var(--ink) 80%);
}

.game {
  display: grid;
  grid-template:
    "yard yard wall" auto
    "bench hand wall" auto
    "bench hand maker" 1fr
    / minmax(0, 34fr) minmax(14.5rem, 20fr) minmax(0, 46fr);
  gap: 0.8rem 1.2rem;
  margin: 0;
  padding: 0;
}

.yard-area { grid-area: yard }
.bench-area { grid-area: bench; align-self: center }
.hand-area { grid-area: hand; display: grid; gap: 1rem; align-content: center }
.maker-area { grid-area: maker; position: relative }
.wall-area { grid-area: wall }

@media (max-width: 860px) {
  .workshop { grid-template-columns: minmax(0, 1fr); gap: 0.6rem; padding: 0.4rem 0.7rem 1rem }

  .game {
    grid-template:
      "bench wall"
      "maker maker"
      "yard yard"
      "hand hand"
      / minmax(0, 6fr) minmax(0, 5fr);
    gap: 0.5rem 0.3rem;
  }

  .bench-area { margin-inline-start: -0.5rem }
  .wall-area { align-self: center }
  .hand-area { grid-template-columns: auto 1fr; gap: 0.7rem; align-items: center }

  /* Once there's nothing left to aim, the mosaic gets the whole width. */
  .over .game { grid-template: "wall" "maker" "hand" / minmax(0, 1fr) }
  .over .hand-area { grid-template-columns: 1fr }
  .over .yard-area, .over .bench-area { display: none }
}

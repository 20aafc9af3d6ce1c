.workshop {
  display: grid;
  /* The width follows the window's height, so that the whole game is in view. */
  grid-template-columns: minmax(0, max(56rem, 205dvh - 25rem));
  align-content: start;
  justify-content: center;
  gap: 0.8rem;
  min-height: 100dvh;
  padding: 0.8rem 1.5rem;
  background: radial-gradient(110% 90% at 70% 15%, #46342a, var(--ink) 80%);
}

.game {
  display: grid;
  grid-template:
    "yard yard wall" auto
    "bench hand wall" auto
    "bench hand maker" 1fr
    / minmax(0, 34fr) minmax(14.5rem, 20fr) minmax(0, 46fr);
  gap: 0.8rem 1.2rem;
  margin: 0;
  padding: 0;
}

.yard-area { grid-area: yard }
.bench-area { grid-area: bench; align-self: center }
.hand-area { grid-area: hand; display: grid; gap: 1rem; align-content: center }
.maker-area { grid-area: maker }
.wall-area { grid-area: wall }

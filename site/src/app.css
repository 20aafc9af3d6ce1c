/* The layouts change at sizes in ems, so the window that each needs grows with the browser's font.
   A range from 360px to 22.5em is empty unless that font is larger than 16 pixels. */

.workshop {
  display: grid;
  /* The width follows the window's height, so that the whole game is in view. */
  grid-template-columns: minmax(0, max(56rem, 176dvh - 9rem));
  align-content: start;
  justify-content: center;
  gap: 0.8rem;
  min-height: 100dvh;
  overflow: clip;
  padding: 0.8rem 1.5rem 0;
  background: radial-gradient(110% 90% at 70% 15%, #46342a, var(--ink) 80%);
}

.game {
  display: grid;
  grid-template:
    "yard yard wall" auto
    "bench hand wall" auto
    "bench hand maker" 1fr
    / minmax(0, 34fr) minmax(14.5rem, 20fr) minmax(0, 46fr);
  gap: 0.8rem 1.2rem;
  margin: 0;
  padding: 0;
}

.yard-area { grid-area: yard }
.bench-area { grid-area: bench; align-self: center }
.hand-area { grid-area: hand; display: grid; gap: 1rem; align-content: center }
.maker-area { grid-area: maker; position: relative }
.wall-area { grid-area: wall }

/* In every layout, the finder stays put as it steps between games that are over and those that aren't. */
.finder-area { position: relative }

@media (width > 53.75em) and (height >= 40em) {
  .commission .game {
    grid-template-areas: "yard yard wall" "bench hand wall" "bench hand maker" "bench hand finder";
    grid-template-rows: auto auto auto 1fr;
  }

  .finder-area { grid-area: finder; margin-top: -0.8rem }
}

/* In a small window, the words and the controls take the room that they need, and each of the three
   drawings is as large as fits in its share of the rest. */
@media (width <= 53.75em), (height < 40em) {
  .workshop {
    grid-template-rows: auto minmax(0, 1fr);
    gap: 0.25rem;
    overflow-y: visible;
    padding: 0.1rem 0.375rem 0.4rem;
  }

  main { display: grid; grid-template: minmax(0, 1fr) / minmax(0, 1fr); align-items: center }
  .game { height: 100%; gap: 0.3rem 0 }

  .yard-area, .bench-area, .wall-area {
    container-type: size;
    display: grid;
    place-items: center;
    align-self: stretch;
  }

  .wall-area { align-items: end }
  .bench-area > :global(*), .wall-area > :global(*) { width: 100%; max-width: 100cqh }
  .yard-area > :global(*) { max-width: calc(100cqh * 640 / 270) }

  /* The plate has a margin of its own. The narrowest is 150 pixels across on a bench of 210. */
  .bench-area { margin-inline-start: -0.375rem }

  /* Once there's nothing left to aim, the mosaic gets the room. */
  .over .yard-area, .over .bench-area { display: none }
}

/* Upright. */
@media (width < 46.25em), (width <= 53.75em) and (orientation: portrait) {
  .workshop { grid-template-columns: minmax(0, max(30rem, 80dvh)); height: max(100dvh, 40rem) }

  .game {
    grid-template:
      "bench wall" minmax(9.9rem, min(45vw, 100dvh - 30rem))
      "bench label" minmax(3rem, auto)
      "remark remark" auto
      "yard yard" minmax(4rem, 41vw)
      "hand hand" auto
      / minmax(min(12.75rem, 58vw), 6fr) minmax(0, 5fr);
    align-content: space-evenly;
  }

  .maker-area { display: contents }
  .commission .game { align-content: space-between; row-gap: 0.15rem }

  /* This adds a row above the others. */
  .finder-area { grid-area: span 1 / 1 / 1 / -1 }

  .hand-area { grid-template-columns: auto 1fr; gap: 0.7rem; align-items: center }

  .over .game {
    grid-template: "wall" minmax(0, 100vw) "label" auto "remark" auto "hand" auto / minmax(0, 1fr);
  }

  .over .hand-area { grid-template-columns: 1fr }
}

/* Here more of the words wrap, and would squeeze the arc out. */
@media (width < 22.5em) {
  .workshop { height: auto }
}

/* Sideways. The piles go under the plate, and the sliders under the arc. */
@media (width >= 46.25em) and (height < 40em), (46.25em <= width <= 53.75em) and (orientation: landscape) {
  .workshop { grid-template-columns: minmax(0, max(46rem, 215dvh)); height: max(100dvh, 22.5rem) }

  .game {
    grid-template:
      "bench yard wall" minmax(0, 1fr)
      "bench hand wall" 3.6rem
      "bench hand maker" auto
      "piles hand maker" 4.6rem
      / minmax(13rem, 29fr) minmax(0, 36fr) minmax(0, 35fr);
    column-gap: 0.7rem;
    max-height: 60vw;
  }

  /* The finder goes under the remark, so less of the mosaic is beside the sliders. */
  .commission:not(.over) .game { grid-template-rows: minmax(0, 1fr) 1.9rem auto 4.6rem }
  .commission:not(.over) .maker-area { margin-bottom: 2.1rem }
  .finder-area { grid-area: maker; align-self: end }

  .yard-area { align-items: end }
  .hand-area { display: contents }
  .hand-area > :global(*) { grid-area: hand; align-self: center }
  .hand-area > :global(.shelf) { grid-area: piles }

  .over .game {
    grid-template: "wall maker" auto "wall hand" 1fr / minmax(0, 1fr) minmax(0, 1fr);
  }

  .over .wall-area { align-items: center }
  .over .finder-area { grid-area: hand }
  .over.commission .hand-area > :global(*) { margin-bottom: 2.1rem }
}

/* A large font in a narrow window. The page scrolls, so the words get its whole width, and the
   plate goes next to the controls that aim it. */
@media (360px <= width < 22.5em) {
  .game {
    grid-template:
      "label label" auto
      "remark remark" auto
      "yard yard" 41vw
      "bench wall" 58vw
      "hand hand" auto
      / minmax(0, 58fr) minmax(0, 42fr);
  }

  .wall-area { align-items: center }
  .hand-area { grid-template-columns: minmax(0, 1fr) }
}

/* A large font in a low window. The page scrolls, so its width needn't follow the height. */
@media (width >= 46.25em) and (360px <= height < 22.5em) {
  .workshop { grid-template-columns: minmax(0, 50rem) }
}

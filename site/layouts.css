/* Every rule that depends on the window's size is here, in one block for each layout.

   Layout      Its windows, in pixels, with the usual font of 16
   Laptop      over 860 wide, and at least 640 high
   Small       all the others, each of which is also upright or sideways
   Upright     under 740 wide, or a small window that's at least as high as it's wide
   Sideways    the rest of the small ones
   Scrolling   none, since it's for a larger font in a narrow window

   The queries are in ems, so the window that a layout needs grows with the browser's font.

   22.5em = 360   the shorter side of the smallest windows that hold the whole game
   40em = 640     the height of the smallest upright one, and the least that a laptop's layout needs
   46.25em = 740  the width of the smallest sideways one
   53.75em = 860  the widest that's too narrow for a laptop's three columns

   The last two sections cut across the layouts. layout.tests tries a window on each side of a change.

   A view's own style sheet comes after this one, and would win a tie. So a rule about a part of a
   view also names what's around it, as in `.shelf .pile`. */


/* ---- Every layout starts from the laptop's grid ---- */

.workshop {
  display: grid;
  /* The width follows the window's height, so that the whole game is in view. */
  grid-template-columns: minmax(0, max(56rem, 176dvh - 9rem));
  align-content: start;
  justify-content: center;
  gap: 0.8rem;
  min-height: 100dvh;
  overflow: clip;
  padding: 0.8rem 1.5rem 0;
}

.game {
  display: grid;
  grid-template:
    "yard yard wall" auto
    "bench hand wall" auto
    "bench hand maker" 1fr
    / minmax(0, 34fr) minmax(14.5rem, 20fr) minmax(0, 46fr);
  gap: 0.8rem 1.2rem;
  margin: 0;
  padding: 0;
}

.yard-area { grid-area: yard }
.bench-area { grid-area: bench; align-self: center }
.hand-area { grid-area: hand; display: grid; gap: 1rem; align-content: center }
.maker-area { grid-area: maker; position: relative }
.wall-area { grid-area: wall }

/* In every layout, the finder stays put as it steps between games that are over and those that aren't. */
.finder-area { position: relative }


/* ---- Laptop ---- */

@media (width > 53.75em) and (height >= 40em) {
  .commission .game {
    grid-template-areas: "yard yard wall" "bench hand wall" "bench hand maker" "bench hand finder";
    grid-template-rows: auto auto auto 1fr;
  }

  /* The margin takes back the gap between the rows. */
  .finder-area { grid-area: finder; margin-top: -0.8rem }

  /* From 980 wide, the mosaic is so tall that a commission's lines close up to leave room for the finder. */
  @media (width >= 61.25em) {
    .commission .remark { line-height: 1.15 }
  }

  /* Up to 700 high, the sliders close up, to keep their button in view. */
  @media (height <= 43.75em) {
    .hand-area .controls { gap: 0.25rem }
    .controls label { row-gap: 0 }
  }
}


/* ---- Small: what the upright and sideways layouts share ---- */

/* The words and the controls take the room that they need, and each of the three drawings is as
   large as fits in its share of the rest. */
@media (width <= 53.75em), (height < 40em) {
  .workshop {
    grid-template-rows: auto minmax(0, 1fr);
    gap: 0.25rem;
    overflow-y: visible;
    padding: 0.1rem 0.375rem 0.4rem;
  }

  .workshop .masthead { --control-height: 2rem; column-gap: 0 }
  .masthead .tools { --control-height: 2.25rem }

  main { display: grid; grid-template: minmax(0, 1fr) / minmax(0, 1fr); align-items: center }
  .game { height: 100%; gap: 0.3rem 0 }

  .yard-area, .bench-area, .wall-area {
    container-type: size;
    display: grid;
    place-items: center;
    align-self: stretch;
  }

  .wall-area { align-items: end }
  .wall-area .frame { border-width: clamp(3px, 2.5cqmin, 12px) }

  /* The bench and the mosaic are square, and the yard is 640 by 270. */
  .bench-area > *, .wall-area > * { width: 100%; max-width: 100cqh }
  .yard-area > * { max-width: calc(100cqh * 640 / 270) }

  /* The plate has a margin of its own, so the bench takes back the page's. The narrowest plate is
     150 pixels across on a bench of 210. */
  .bench-area { margin-inline-start: -0.375rem }

  /* Once there's nothing left to aim, the mosaic gets the room. */
  .over .yard-area, .over .bench-area { display: none }

  .shelf .pile { padding-block: 0.1rem; line-height: 1.15 }
  .shelf .pile small { font-size: inherit }
  .shelf .pile svg { width: 2.8rem }

  .hand-area .controls { gap: 0.25rem }
  .controls label { row-gap: 0 }

  /* This leaves room for the finder. */
  .commission .remark { line-height: 1.15 }

  /* Only a larger font makes this window small, as 17 does 1366 by 650. That font mustn't shrink
     any words, so these stay above the 13.12 pixels that they have there with the usual one. */
  @media (width > 860px) and (height >= 640px) {
    .shelf .pile { font-size: max(0.75rem, 14px) }
  }

  /* The maker's label is tight, except on an upright tablet: over 520 wide, and at least 860 high. */
  @media (width <= 32.5em), (height < 53.75em) {
    .maker-area .best { font-size: 0.7rem }
    .commission .maker-area header > * { line-height: 1.15 }
    .maker-area .remark { margin: 0 }

    /* In the same way, only a larger font makes it tight on a laptop or on that tablet. With the
       usual one, the title there is 21.6 pixels, and the remark 17.28. */
    @media (width > 860px) and (height >= 640px), (width > 520px) and (height >= 860px) {
      .maker-area h2 { font-size: max(1.1rem, 22px) }
      .maker-area .remark { font-size: max(0.95rem, 17.5px) }
    }
  }
}


/* ---- Upright: the plate is beside the mosaic, and the rest is under them ---- */

@media (width < 46.25em), (width <= 53.75em) and (orientation: portrait) {
  .workshop { grid-template-columns: minmax(0, max(30rem, 80dvh)); height: max(100dvh, 40rem) }

  /* The tabs get a row of their own. */
  .workshop .masthead { flex-wrap: wrap }
  .masthead .choices { order: 1; flex-basis: 100% }
  .masthead .choice-title { font-size: min(1em, 3.9vw) }

  .game {
    grid-template:
      "bench wall" minmax(9.9rem, min(45vw, 100dvh - 30rem))
      "bench label" minmax(3rem, auto)
      "remark remark" auto
      "yard yard" minmax(4rem, 41vw)
      "hand hand" auto
      /* With the margin that it takes back, 12.75rem is the bench of 210. */
      / minmax(min(12.75rem, 58vw), 6fr) minmax(0, 5fr);
    align-content: space-evenly;
  }

  .commission .game { align-content: space-between; row-gap: 0.15rem }

  /* The maker's label and remark are in the game's own grid. */
  .maker-area { display: contents }
  .maker-area header { grid-area: label; position: relative; display: block; text-align: center }
  .maker-area h2, .maker-area .best, .maker-area .tally { margin: 0 }
  .maker-area .remark { grid-area: remark }

  /* This adds a row above the others. */
  .finder-area { grid-area: span 1 / 1 / 1 / -1 }

  /* The piles are stacked beside the sliders. */
  .hand-area { grid-template-columns: auto 1fr; gap: 0.7rem; align-items: center }
  .hand-area .shelf { flex-direction: column; gap: 0 }
  .shelf .pile { flex: none }

  .over .game {
    grid-template: "wall" minmax(0, 100vw) "label" auto "remark" auto "hand" auto / minmax(0, 1fr);
  }

  .over .hand-area { grid-template-columns: 1fr }

  /* Under 740 high, the sliders close right up, and the stack has to be no taller than they are. */
  @media (height < 46.25em) {
    .hand-area .controls { gap: 0 }
    .controls label { line-height: 1.15 }
    .controls #go { min-height: 2.75rem; margin-top: 0.15rem }
    .shelf .pile svg { width: 2rem }
  }

  /* Under 360 wide, more of the words wrap, and would squeeze the arc out. */
  @media (width < 22.5em) {
    .workshop { height: auto }
  }
}


/* ---- Sideways: the piles are under the plate, and the sliders under the arc ---- */

@media (width >= 46.25em) and (height < 40em), (46.25em <= width <= 53.75em) and (orientation: landscape) {
  .workshop { grid-template-columns: minmax(0, max(46rem, 215dvh)); height: max(100dvh, 22.5rem) }

  .game {
    grid-template:
      "bench yard wall" minmax(0, 1fr)
      "bench hand wall" 3.6rem
      "bench hand maker" auto
      "piles hand maker" 4.6rem
      / minmax(13rem, 29fr) minmax(0, 36fr) minmax(0, 35fr);
    column-gap: 0.7rem;
    max-height: 60vw;
  }

  /* In this narrow column, the longest remark takes four lines. */
  .maker-area .remark { min-height: 4lh }

  /* The finder goes under the remark, so less of the mosaic is beside the sliders. It's 2rem high,
     and the margins of 2.1rem keep its place clear. */
  .commission:not(.over) .game { grid-template-rows: minmax(0, 1fr) 1.9rem auto 4.6rem }
  .commission:not(.over) .maker-area { margin-bottom: 2.1rem }
  .finder-area { grid-area: maker; align-self: end }

  .yard-area { align-items: end }
  .hand-area { display: contents }
  .hand-area > * { grid-area: hand; align-self: center }
  .hand-area > .shelf { grid-area: piles }

  .over .game {
    grid-template: "wall maker" auto "wall hand" 1fr / minmax(0, 1fr) minmax(0, 1fr);
  }

  .over .wall-area { align-items: center }
  .over .finder-area { grid-area: hand }
  .over.commission .hand-area > * { margin-bottom: 2.1rem }

  /* Under 440 high is a phone on its side, where the sliders close right up. */
  @media (height < 27.5em) {
    .hand-area .controls { gap: 0 }
    .controls label { line-height: 1.15 }
    .controls #go { min-height: 2.75rem; margin-top: 0.15rem }

    /* A commission's finder takes the room of the second button, which goes beside the first. */
    .commission .ending { display: flex; flex-wrap: wrap }
    .ending .award, .ending h2 { flex-basis: 100% }
    .ending button { flex: auto }
  }

  /* This is high enough for the usual font, but not for a larger one. The page scrolls, so its
     width needn't follow the height. */
  @media (360px <= height < 22.5em) {
    .workshop { grid-template-columns: minmax(0, 50rem) }
  }
}


/* ---- Scrolling: changes to the upright layout ---- */

/* This is wide enough for the usual font, but not for a larger one. The page scrolls, so the words
   get its whole width, and the plate goes next to the controls that aim it. */
@media (360px <= width < 22.5em) {
  .workshop .masthead { justify-content: center }
  .masthead .choices { display: grid; grid-template-columns: repeat(3, 1fr) }
  .masthead .choice-title { font-size: 1em }

  .game {
    grid-template:
      "label label" auto
      "remark remark" auto
      "yard yard" 41vw
      "bench wall" 58vw
      "hand hand" auto
      / minmax(0, 58fr) minmax(0, 42fr);
  }

  .wall-area { align-items: center }
  .maker-area .remark { min-height: 4lh }

  .hand-area { grid-template-columns: minmax(0, 1fr) }
  .hand-area .shelf { flex-direction: row }
  .shelf .pile { flex: 0 1 5.6rem; padding-inline: 0 }

  .help dl { display: block }
  .help dd { margin-bottom: 0.55rem }
}


/* ---- Smaller words ---- */

/* These queries are in pixels, so that a window keeps its smaller words whatever the font, and they
   grow in step with it. The floors in "Small" are for all the windows that these leave out. */

/* A window that's small with the usual font. */
@media (width <= 860px), (height < 640px) {
  .shelf .pile { font-size: 0.75rem }

  /* One where the maker's label is tight. */
  @media (width <= 520px), (height < 860px) {
    .maker-area h2 { font-size: 1.1rem }
    .maker-area .remark { font-size: 0.95rem }
  }

  /* One that's sideways. A touch screen's tally would otherwise be 1rem. */
  @media (width >= 740px) and (orientation: landscape) {
    .maker-area .tally { font-size: 0.875rem }
  }
}


/* ---- The masthead's words, which give way wherever its row is full ---- */

/* "Start over" keeps only its icon on a narrow or low screen that's on its side, and up to 960 wide
   on a touch screen, whose controls are larger. The look itself hides the words up to 768. */
@media (width <= 53.75em) and (orientation: landscape), (height < 27.5em), (53.75em < width < 60em) and (pointer: coarse) {
  .masthead .wide-only { display: none }
}

/* The sixth tab is called "More" on a phone: under 480 wide, or under 800 when it's sideways. A
   screen reader still gives the whole name. */
@media (width < 30em), (46.25em <= width < 50em) and (orientation: landscape) and (pointer: coarse) {
  .masthead .full { position: absolute; width: 1px; height: 1px; overflow: hidden; clip-path: inset(50%) }
  .masthead .short { display: block }
}

# Break It for the Mosaic

A puzzle in HTML and SVG. Toss old plates onto a stone so that they crack into the shards that a
mosaic still needs. There are five mosaics, and ten kinds of plate.

It's written in Stet, whose pages are experimental. It has only been tried in Chromium.

    stet run --watch                  # serves it at http://127.0.0.1:8080
    stet prove --thorough             # proves the claims
    stet test --thorough --scripts    # needs Node 22.15 or later, and Chromium

## How to play

The shards that are wanted are chalked on each plate. Work out where one blow would crack it along
those lines, bring the blue mark there, and toss. Later mosaics have less of their chalk left.

| Control | Or drag | What it decides |
|-|-|-|
| Height | the arc, up or down | how many cracks start, and how long the plate spins for |
| Reach | the arc, left or right | how far from its middle the plate strikes |
| Spin | round the large plate | which side of the plate strikes |

- A shard fits a gap if its main glaze is the gap's, and their shapes overlap by 80% or more. It may
  be turned but not flipped, and whatever overhangs the gap is nipped off.
- No shard is set for good. One from an earlier plate moves over if that fills another gap.
- A plate that misses the stone lands in the straw, and goes back on its pile.
- The same toss always breaks a plate the same way.
- When the plates run out, half the gaps earn one star. Filling them all earns two, or three if you
  broke no more plates than there are piles.
- The browser keeps your best stars, and whether the sound is off. It doesn't keep a game in
  progress, so reloading or choosing another mosaic starts afresh.

## The rules that it keeps

### Proved

These hold for every call that returns. It isn't proved that the code always ends, or never panics.

- **A plate's shards cover its outline without overlapping.** Every point of the plate is in exactly
  one shard, and no other point is in any (`Plate.shatter`). The points are those of the grid that
  all the corners are on, which is about 2,000 across a plate. Each cut is checked as it's made, and
  one that would tangle a shard is left out. The proof shows that this check is enough.
- **Each shard keeps its part of the pattern.** It has the plate's pattern unchanged, and its outline
  stays where it was on the plate. Drawing the one through the other is only tested.
- **Each shard fills at most one gap,** and only a gap that it was found to fit (`Fitter`). A toss
  gives the fitter each of the plate's shards once (`Game.toss`).
- **The fitter fills the most gaps.** No other assignment of the matches that it found fills more,
  counting the shards of every plate so far (`assign`). It tries every shard against every gap.
- Breaking another plate never leaves fewer gaps filled, nobody breaks more plates than a pile has,
  and a toss that breaks nothing changes nothing.

### Only tested

- A plate that hits the stone does break, with as many cracks from the strike as the page says.
  They run outward, and stop at the rim or an earlier crack, on generated plates and strikes. A
  crack's last step may go sideways, to reach a corner. That cracks bend toward flaws has examples.
- What counts as a point being inside an outline, which the proof takes as its definition.
- Whether a shard fits. Its glaze is sampled and its overlap is estimated from 72 slices.
- Where a toss strikes, the stars, and the maker's advice.
- Every mosaic can be finished with three stars, even by tosses that are a few millimeters out.
- What the page shows and does: the figures and drawings, dragging, interrupted tosses, saving, and
  fitting on a phone. The sounds are played in tests, but nothing checks how they sound.

## The code

- `site/src/rules/` has the geometry, the cracks, the fitter and the game, with no vars or views.
- `site/src/content/` has the plates and the pictures. A mosaic's gaps are traced from its maker's
  own tosses, so a change to how cracks run reshapes them. Look at all five pictures afterward.
- `site/src/play.stet` has the page's state, and `site/src/views/` draws it.

It uses Stet's look, icons, tabs and dialog. It leaves out toasts, since the maker's advice has to
stay in view while you aim; shortcuts, since the sliders and buttons already take keys; and tooltips,
since the help covers the controls, on a touch screen too. It has its own matching in place of
`graph`'s, whose claim doesn't say that the result is the largest.

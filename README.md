# Break It for the Mosaic

A puzzle in HTML and SVG. Toss old plates onto a stone so that they crack into the shards that a
mosaic still needs. There are five mosaics, 999 numbered commissions, and ten kinds of plate.

It's written in Stet, whose pages are experimental. It has only been tried in Chromium.

    stet run --watch                  # serves it at http://127.0.0.1:8080
    stet prove --thorough             # proves the claims
    stet test --thorough --scripts    # needs Node 22.15 or later, Python 3.10 or later, and Chromium

## How to play

The shards that are wanted are chalked on each plate. Work out where one blow would crack it along
those lines, bring the blue mark there, and toss. Later mosaics have less of their chalk left. No
flaw overlaps a gap's number. The numbers lie over the blue mark and the last strike's dot, which
show faintly through them.

| Control | Or drag | What it decides |
|-|-|-|
| Height | the arc, up or down | how many cracks start, and how long the plate spins for |
| Reach | the arc, left or right | how far from its middle the plate strikes |
| Spin | round the large plate | which side of the plate strikes |

- A shard fits a gap if its main glaze is the gap's, and their shapes overlap by an estimated 80% or
  more. It may be turned but not flipped, and whatever overhangs the gap is nipped off.
- No shard is set for good. Those from earlier plates move over, but only if that fills more gaps.
- A shard that would be left over takes a filled gap instead, if it fits at least five percentage
  points more closely than the shard that's there, by the same estimate, unrounded. If several could
  take one gap, the closest does, and one that could take several goes where it fits best. Only the
  plate that has just broken is tried, so an earlier leftover never comes back.
- The fitter fills the most gaps, and needn't find the closest arrangement. "The closest does" covers
  only replacements, and not a gap that's open or that a shard moves out of. A replaced shard tries
  no other gap, so even the maker's tosses can leave a rough one.
- The rougher shard stays in view until the closer one arrives. Then it's lifted out and fades away
  for good, or goes at once with reduced motion. The remark counts these replacements apart from the
  shards that found a gap. A shard that loses out to another of its own plate was never set, so it
  counts as neither, unless it replaces one elsewhere. Each shard that's set gets a chime.
- A plate that misses the stone lands in the straw, and goes back on its pile.
- After a hit with the right force, the maker says how far it was from the right spot, to the nearest
  millimeter. If that rounds to 0, it's "less than 1 mm".
- The same toss always breaks a plate the same way.
- When the plates run out, half the gaps earn one star. Filling them all earns two, or three if you
  broke no more plates than there are piles.
- The browser keeps your best stars, which never go down, each mosaic's game, and whether the sound
  is off. A plate counts from the moment that it breaks, and leaving before then calls the toss off.
  If two tabs play one mosaic, the game that's kept is the last to break a plate. A game that was
  saved before shards replaced each other opens as if they always had.
- A game that's over stays as it ended. "Try again" starts a new one at once, and "Start over" asks
  first if a plate has been broken. Both clear the mosaic's saved game, whichever tab saved it, as does
  agreeing to "Show me how". With no plate broken, "Start over" clears nothing that's saved.
- With no number in its address, the page opens on the first mosaic with fewer than two stars, or
  else on the commissions.
- When a press takes its button or dialog away, another on the same spot within half a second does
  nothing. So a double click or tap can't act on what has just appeared.

### Commissions

A commission is a mosaic whose number, from 1 to 999, decides its picture, plates, flaws and gaps.
It's the same for everyone, and keeps its own game and best stars.

- Commission 1 has one pile, 2 has two, 3 has three, 4 has one, and so on. A lone pile has three
  plates, and otherwise each has two. Each pile is a different kind, chalked for three or four gaps.
  The chalk is whole with one pile, as worn as the Goldfish's with two, and the Butterfly's with three.
- Each can be finished with three stars by the maker's tosses, in any order, even if each is up to
  3 mm out in reach and 2°/s out in spin. That allowance is at the maker's height, and another toss
  that strikes 1 mm out can leave a gap open. Leaving the sliders as they start earns no star.
- The sixth tab, which a phone calls "More", totals their best stars. It opens the one last shown, or
  else 1, as does "On to the commissions" after the Rooster. Step to the previous or next, or type a
  number and press Enter or "Go". Anything but the digits of a number from 1 to 999 is refused.
- While one is shown, the address ends in its number, as in `#42`. Opening or pasting that address
  shows it. Anything else after the `#` is ignored, and the address is put right. Moving between
  mosaics adds nothing to the browser's history, and takes away any question that's being asked.
- **"Show me how"** is offered when a commission is out of plates, and asks first. Agreeing starts a
  new game. From then on, the remark gives the maker's toss for a pile that still has chalk, and a
  game of that commission earns two stars at most, in any tab. A game that had already ended keeps
  its stars, and so does your best.

## Limits

- **Estimates decide a fit.** Over 45,000 tosses, the overlap was up to 4 points out. A shard was let
  in at 78.8%, and one was refused at 81%. Where two glazes nearly tie, the lesser was picked by up
  to 4.2 points.
- **The whole game is in view** in any window of at least 360 by 640, or at least 740 by 360. There
  the plate is at least 150 pixels across, and the gaps' numbered discs at least 12. A smaller window
  may scroll up and down. The arc gets the room that's left, and on the smallest screens its captions
  are too small to read. The Height slider gives the number of cracks too.
- **Those windows grow in step with the browser's font,** from 16 pixels up to 24, as the text does.
  At 20 they're 450 by 800 and 925 by 450, and at 24 they're 540 by 960 and 1110 by 540. A smaller
  window, down to 360 by 640 or 740 by 360, may scroll up and down, but no text covers other text,
  and every tab and control can be reached. A font above 24 pixels hasn't been tried.
- **In high contrast** (forced colors), light or dark, all text outside the pictures has a contrast
  of at least 4.5 to 1, unless its control is disabled. The chosen pile and tab take the theme's
  highlight, and the pictures keep their colors. That was measured in Chromium's two emulated themes.
- **A commission opens in under a second** on the machine that it was built on, where each of the 999
  took at most 0.2 s. Loading the page on a game of six hard tosses, with all 999 saved, took 0.8 s.
  That was measured by hand, and a slow phone may take longer.
- **Storage has no lock,** so if two tabs save within a few milliseconds, one save may be lost.

## The rules that it keeps

### Proved, and where each proof stops

The proofs are about the game's rules, and they all stop at the same places:

- What the page draws, what it saves, and how it brings a game back are only tested.
- They take a shard's glaze, and how closely it fits, from the estimates, which are only tested.
- It isn't proved that the code always ends, or never panics.

**Breaking a plate**

- **A plate's shards cover its outline without overlapping** (`Plate.shatter`). Every point of the
  plate is in exactly one shard, and no shard reaches outside it, on a grid about 2,000 points
  across. Telling whether a point is in a shape (`covers`) is only tested. So is that the plate
  comes apart at all.
- **Each shard keeps its part of the pattern.** It carries the plate's whole pattern unchanged, and
  its outline stays where it was on the plate.
- **Every crack ends on the rim or on an earlier crack** (`Clay.fracture`). That it crosses none on
  the way, and that the cracks are just the shards' edges, is only tested.
- **Cracks run outward and bend toward flaws,** but that's only tested. What's proved is that the
  code that steers each crack, even a fork, is given all the flaws and the spot that was struck. A
  crack's last step may go sideways or back. In 1.9 million hits, it went back by 3.3 mm at most.

**Fitting its shards**

- **Each shard fills at most one gap,** and only one of its own glaze that it overlaps by 80% or more
  (`Fitter`).
- **The fitter fills the most gaps** (`Fitter`). It tries every shard of every plate so far against
  every gap, and no other way of placing those that fit fills more. It needn't be the way that fits
  most closely, so a gap can get rougher when its shard moves over.
- **A set shard moves over only if that fills more gaps** than leaving it where it was, along with
  all those that didn't move over. That holds of a whole plate, replacements and all (`Fitter.add`,
  `Wreck.of_toss`), so none moves just to make way for a closer one. That a filled gap stays filled
  is only tested.
- **None of a plate's shards is left over that fits a gap five points more closely** than the shard
  in it, once they've settled (`Fitter.add`, `Wreck.of_toss`).
- **A shard leaves the mosaic only for a closer one** from the new plate, which takes that very gap
  and is at least five points closer (`Fitter.add`). None of that plate's leftovers fits there more
  closely. Which of several gaps a closer shard takes is only tested.
- **A shard that's been replaced or left over never comes back** (`Fitter.add`).
- **Shards travel to where the fitter put them** (`Wreck.of_toss`). None sets out twice, and none
  turns up in a gap without traveling. A shard counts as a replacement just when the one that was in
  its gap leaves the mosaic. That every leftover is held up to a gap too is only tested.

**Plates and stars**

- **A toss uses a plate just when** it hits the stone, its pile has one left, and a gap is open
  (`Game.toss`, `Wreck.of_toss`). The fitter then gets each of its shards once, and the count of
  filled gaps doesn't go down. Any other toss changes nothing. Where it strikes, and whether that's
  a hit, are only tested.
- **Half the gaps earn one star, and all of them two,** or three if you broke no more plates than
  there are piles (`Game.stars`). When a game ends is only tested.
- **Help costs the third star, and no other** (`Game.stars_earned`). The step that marks a
  commission as shown comes only after a yes in a dialog (`app.stet`). Which games count as helped,
  and when the maker's toss is shown, are only tested.
- **Awarding stars never lowers a best, or changes another mosaic's** (`award`). Bests are kept by
  name, and that no two mosaics or commissions share a name is only tested.

### Checked as it runs

Each cut is checked as it's made, and one that would tangle a shard is left out. A plate's rim is
checked too, and a tangled one panics. These checks are proved to be enough for the shards to
cover the plate without overlapping.

### Only tested

| Rule | Its tests, in `site/src/` |
|-|-|
| Forks and cracks from the strike both bend toward any of five flaws, and run outward | `rules/fracture`, `rules/crack` |
| A hit starts as many cracks as the page says | `rules/fracture`, `content/series` |
| On a sample of real shards, the estimates of overlap and glaze are within three percentage points of a count by the millimeter | `content/series` |
| Every mosaic can be finished with three stars, even by tosses a few millimeters out, and its gaps keep their areas | `content/series` |
| All 999 commissions have the piles and chalk that they should, and gaps that are their own, in the frame and apart. Each earns three stars by tosses that are exact or as far out as allowed, and none unaimed | `content/commissions/commissions` |
| A number is the same puzzle for everyone, and its plates, flaws and gaps haven't changed since they were vetted | `content/commissions/commissions`, `addressing` |
| No flaw overlaps a gap's number | `drawing`, `content/commissions/commissions` |
| Each commission keeps its own game and stars, and is found by its tab, its steps, its number or its address | `commissioning`, `finding`, `addressing`, `content/puzzle` |
| "Show me how" asks, gives the maker's toss, and holds in every tab | `showing` |
| Each plate and shard shows its own pattern through its own outline, wherever it's drawn | `glazing`, `views/paths` |
| A shard lies in its gap as it was found to fit, and its overhang is nipped off | `setting` |
| A shard that moves over shows just once in every frame | `setting` |
| A rougher shard stays until the closer one arrives and then fades, its gap's number stays away, and the remark counts it | `replacing` |
| After a reload, every gap holds the shard that it held, and an older saved game gets its replacements | `replacing`, `rules/game` |
| A game is as it was left, and the last plate's stars are kept however soon you leave | `resuming`, `saving` |
| A game that's over stays as it ended, until it's started again | `keeping`, `rules/game` |
| "Start over" asks just when a plate is broken, and declining loses nothing | `starting_over` |
| A double click or tap does what a single one does, where the first half takes its button away | `pressing` |
| The bench shows the flaws, chalk, cracks and leftovers that the rules worked with | `drawing` |
| The whole game is in view and large enough, on mosaics and commissions, in 27 windows, with a mouse or a touch screen | `layout` |
| The maker's advice, dragging, interrupted tosses, and saving | `maker`, `rules/advice`, `dragging`, `flight`, `saving` |

The page's tests read its SVG and its layout, and not its pixels. `test/browser.py` checks on the
built page that no style turns off the clip of a plate or a set shard, that the remark and the
labels keep their size on a small screen, that the longest report has room there, that a toss is
heard, that muting or leaving silences it, and that a commission opens with all 999 saved. Nothing
checks what the sounds are like. `test/fonts.py` checks the limits for larger fonts, in a sample of
windows. `test/contrast.py` reads the pixels with forced colors on, and `test/mark.py` those of a
number that has the blue mark on it.

The tests try each commission's tosses at five slips. `slow/vet.stet`, which the gate doesn't run,
tries all 35 in whole millimeters and degrees, and finds that each fills its own pile's gaps. Since
the fitter fills the most gaps, they then finish the commission in any order and any combination.

## The code

- `site/src/rules/` has the geometry, the cracks, the fitter and the game, with no vars or views.
- `site/src/content/` has the plates and the pictures. A mosaic's gaps are traced from its maker's
  own tosses, so a change to how cracks run reshapes them. `content/series.tests` then fails, and
  you should look at all five pictures before you update it.
- `site/src/content/motifs/` has the commissions' seven motifs and eight palettes, and
  `site/src/content/commissions/` drafts their piles. Most drafts aren't fair to play, so
  `ledger.txt` says which to use. `slow/vet.stet` writes it, in about three minutes on four cores,
  and has the command at its top. People share numbers, so change nothing that alters a commission.
- `site/src/play.stet` has the page's state, `site/src/record.stet` saves it, and `site/src/views/`
  draws it. A game is saved as its tosses, so a change to the cracks or the fitter also changes
  saved games.
- `site/layouts.css` has every rule that depends on the window's size, in one block for each layout.

It uses Stet's look, icons, tabs and dialog. It leaves out toasts, since the maker's advice has to
stay in view while you aim; shortcuts, since the sliders and buttons already take keys; and tooltips,
since the help covers the controls, on a touch screen too. A commission's number is typed in a plain
field, since a combobox's list of 999 bare numbers would help nobody choose. It has its own matching in place of
`graph`'s, whose claim doesn't say that the result is the largest.

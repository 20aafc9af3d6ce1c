# Break It for the Mosaic

This is a puzzle that you play in a web browser. A mosaic maker has a picture with gaps in it, and a
few old plates. You toss the plates onto a stone, so that they crack into the shards that the gaps
need. There are five mosaics, 999 numbered commissions, and ten kinds of plate.

The page is HTML and SVG, and is written in Stet. To start it, run this in the project's folder, and
open http://127.0.0.1:8080. You need Stet, and Node 22.15 or later.

    stet run --watch

## A first game

The page opens on the Regatta, whose boats lack three sails. The shards that would make them are
chalked on the large red plate. Your job is to work out where one blow would crack it along those
lines, and to bring the blue mark there.

| Slider | Or drag | What it decides |
|-|-|-|
| Height | the arc, up or down | how many cracks start, and how long the plate spins for |
| Reach | the arc, left or right | how far from its middle the plate strikes |
| Spin | round the large plate | which side of the plate strikes |

1. Set Height to "125 cm", Reach to "22 mm short", and Spin to "17°/s counterclockwise". The arrow
   keys move a slider by one step.
2. Press "Toss the plate". It breaks, and its shards fill gaps 2 and 3. The maker says, "2 of the 4
   shards found a gap. That was the right force, but 14 mm from the right spot."
3. Press "Next plate". A dark dot shows where the last one struck. Set Reach to "25 mm short" and Spin
   to "50°/s counterclockwise", and toss again. The picture is finished, with two stars.
4. Press "Try again", and make that second toss first, at 125 cm. One plate fills all three gaps, and
   earns three stars. "On to the Goldfish" leads to the next mosaic. Later ones have less chalk left.

## The rules

In this section, what's in **bold** is proved.

### Tossing and breaking

- **A toss uses a plate just when it hits the stone, its pile has one left, and a gap is open. Any
  other toss changes nothing.** A plate that misses lands in the straw, and goes back on its pile.
- The same toss always breaks a plate the same way, and starts as many cracks as the page says.
- Cracks run outward from the strike, and bend toward flaws. **Every crack ends on the rim or on an
  earlier crack.**
- **A plate's shards cover its outline without overlapping, and each keeps its part of the pattern.**
- After a hit with the right force, the maker says how far it was from the right spot, to the nearest
  millimeter. If that rounds to 0, it's "less than 1 mm".
- No flaw overlaps a gap's number. The numbers lie over the blue mark and the last strike's dot,
  which show faintly through them.

### Fitting

A shard fits a gap if its main glaze is the gap's, and their shapes overlap by an estimated 80% or
more. It may be turned but not flipped, and whatever overhangs the gap is nipped off.

- **Each shard fills at most one gap, and only one that it fits.**
- **The fitter fills the most gaps.** It tries every shard of every plate so far against every gap.
  It needn't find the closest arrangement, so a gap can get rougher when its shard moves over. A
  filled gap stays filled.
- **A set shard moves over only if that fills more gaps** than leaving it where it was, along with
  all those that didn't move over. So none moves just to make way for a closer one.
- **None of a plate's shards is left over that fits a gap five points more closely** than the shard
  in it. It replaces that one instead. Those are percentage points of the same estimate, unrounded.
- **A shard leaves the mosaic only for a closer one from the new plate, which takes that very gap and
  is at least five points closer. None of that plate's leftovers fits there more closely.** So if
  several could replace one shard, the closest does. That doesn't go for a gap that's open, or that
  a shard moves out of. One that could replace several goes where it fits best.
- **A shard that's been replaced or left over never comes back.** It tries no other gap, so even the
  maker's tosses can leave a rough one.
- **Shards travel to where the fitter put them,** and each one that's set gets a chime. A replaced
  shard stays in view until the closer one arrives. Then it's lifted out and fades away, or goes at
  once with reduced motion.
- The remark counts replacements apart from the shards that found a gap. A shard that loses out to
  another of its own plate was never set, so it counts as neither, unless it replaces one elsewhere.

### Stars, and starting again

- A game is over when every gap is filled, or the plates run out. **Half the gaps earn one star, and
  all of them two, or three if you broke no more plates than there are piles.** Each of the five
  mosaics can earn three, even by tosses that are a few millimeters out.
- **Awarding stars never lowers a best, or changes another mosaic's.**
- A game that's over stays as it ended. "Try again" starts a new one at once, and "Start over" asks
  first if a plate has been broken.
- When a press takes its button or dialog away, another on the same spot within half a second does
  nothing. So a double click or tap can't act on what has just appeared.

### Commissions

A commission is a mosaic whose number, from 1 to 999, decides its picture, plates, flaws and gaps.
It's the same for everyone, and keeps its own game and best stars.

- Commission 1 has one pile, 2 has two, 3 has three, 4 has one, and so on. A lone pile has three
  plates, and otherwise each has two. Each pile is a different kind, chalked for three or four gaps.
  The chalk is whole with one pile, as worn as the Goldfish's with two, and the Butterfly's with three.
- Each can be finished with three stars by the maker's tosses, in any order, even if each is up to
  3 mm out in reach and 2°/s out in spin. That allowance is at the maker's height, and another toss
  that strikes 1 mm out can leave a gap open. Leaving the sliders as they start earns no star.
- The sixth tab, which a phone calls "More", totals their best stars. It opens the one last shown, or
  else 1, as does "On to the commissions" after the Rooster. Step to the previous or next, or type a
  number and press Enter or "Go". Anything but the digits of a number from 1 to 999 is refused.
- While one is shown, the address ends in its number, as in `#42`. Opening or pasting that address
  shows it. Anything else after the `#` is ignored, and the address is put right. Moving between
  mosaics adds nothing to the browser's history, and takes away any question that's being asked.
- "Show me how" is offered when a commission is out of plates. **It marks a commission as shown only
  after a yes in a dialog,** and then starts a new game. From then on, the remark gives the maker's
  toss for a pile that still has chalk, and a game of that commission counts as helped, in any tab.
  **Help costs the third star, and no other.** A game that had already ended keeps its stars, and so
  does your best.

### What the browser keeps

- It keeps your best stars, each mosaic's game, and whether the sound is off. A plate counts from the
  moment that it breaks, and leaving before then calls the toss off.
- If two tabs play one mosaic, the game that's kept is the last to break a plate.
- "Try again", "Start over" and agreeing to "Show me how" all clear the mosaic's saved game, whichever
  tab saved it. With no plate broken, "Start over" clears nothing that's saved.
- A game that was saved before shards replaced each other opens as if they always had.
- With no number in its address, the page opens on the first mosaic with fewer than two stars, or
  else on the commissions.

## Limits

- Stet's pages are experimental, and this one has only been tried in Chromium.
- Estimates decide a fit. Over 45,000 tosses, the overlap was up to 4 points out. A shard was let in
  at 78.8%, and one was refused at 81%. Where two glazes nearly tie, the lesser was picked by up to
  4.2 points.
- A crack's last step may go sideways or back. In 1.9 million hits, it went back by 3.3 mm at most.
- The whole game is in view in any window of at least 360 by 640, or at least 740 by 360. There the
  plate is at least 150 pixels across, and the gaps' numbered discs at least 12. A smaller window may
  scroll up and down. The arc gets the room that's left, and on the smallest screens its captions are
  too small to read. The Height slider gives the number of cracks too.
- Those windows grow in step with the browser's font, from 16 pixels up to 24, as the text does. At
  20 they're 450 by 800 and 925 by 450, and at 24 they're 540 by 960 and 1110 by 540. In a smaller
  window, down to 360 by 640 or 740 by 360, no text covers other text, and every tab and control can
  be reached. A font above 24 pixels hasn't been tried.
- In high contrast (forced colors), light or dark, all text outside the pictures has a contrast of at
  least 4.5 to 1, unless its control is disabled. The chosen pile and tab take the theme's highlight,
  and the pictures keep their colors. That was measured in Chromium's two emulated themes.
- A commission opens in under a second on the machine that it was built on, where each of the 999
  took at most 0.2 s. Loading the page on a game of six hard tosses, with all 999 saved, took 0.8 s.
  That was measured by hand, and a slow phone may take longer.
- Storage has no lock, so if two tabs save within a few milliseconds, one save may be lost.

## What's proved, and what's only tested

    stet prove --thorough             # proves the claims
    stet test --thorough --scripts    # also needs Python 3.10 or later, and Chromium

### Proved

The proofs don't cover what the page draws, what it saves, or how it brings a game back. They take a
shard's glaze, and how closely it fits, from the estimates. All of those are only tested. Nor is it
proved that the code always ends, or never panics.

| Rule | Its claims | Only tested |
|-|-|-|
| A toss uses a plate | `Game.toss` and `Wreck.of_toss`. The fitter then gets each shard once, and the count of filled gaps doesn't go down | Where it strikes, and whether that's a hit |
| Cracks run outward and bend | `Clay.fracture` proves only that each crack, even a fork, is steered with all the flaws and the spot that was struck | That they do run outward and bend |
| Where a crack ends | `Clay.fracture` | That it crosses none on the way, and that the cracks are just the shards' edges |
| Shards cover the plate | `Plate.shatter`. On a grid about 2,000 points across, each point of the plate is in exactly one shard, and no other is in any | Telling whether a point is in a shape (`covers`), and that the plate comes apart at all |
| Shards keep the pattern | `Plate.shatter`. Each carries the whole pattern unchanged, and its outline stays where it was on the plate | |
| At most one gap | `Fitter`: `is_valid`, `lists_every_fit`, `no_gap_gets_a_poor_shard` | |
| The most gaps | `Fitter`: `fills_the_most`, `lists_every_fit` | That a filled gap stays filled |
| Moving over | `Fitter.add` and `Wreck.of_toss`: `moved_only_to_fill_more`, which is about a whole plate, replacements and all | |
| No closer shard is left over | `Fitter.add` and `Wreck.of_toss`: `wastes_none` | |
| Leaving only for a closer one | `Fitter.add`: `replaced_only_by_closer` | Which of several gaps a closer shard takes |
| Never coming back | `Fitter.add`: `brought_none_back` | |
| Traveling | `Wreck.of_toss`. None sets out twice, or turns up in a gap without traveling. One counts as a replacement just when the shard that was in its gap leaves the mosaic | That every leftover is held up to a gap too |
| Stars | `Game.stars` | When a game ends |
| Bests | `award`, which keeps them by name | That no two mosaics or commissions share a name |
| Help | `Game.stars_earned`, and the claim in `app.stet` | Which games count as helped, and when the maker's toss is shown |

Covering the plate rests on two checks that are made as the game runs, and are proved to be enough.
A cut that would tangle a shard is left out, and a plate whose rim is tangled panics.

### Only tested

The other rules are only tested, in the `.tests` files of `site/src/`. These check a few things more:

- `content/series`: on a sample of real shards, the estimates of overlap and glaze are within three
  points of a count by the millimeter, and the five mosaics' gaps keep their areas.
- `content/commissions/commissions`: the gaps of all 999 are their own, in the frame, apart, and
  unchanged since they were vetted.
- `drawing`, `glazing`, `setting` and `replacing`: the page draws what the rules worked with. Each
  piece shows its own pattern through its own outline, a shard lies as it was found to fit, one that
  moves over shows just once in every frame, and a replaced gap's number stays away.
- `resuming`, `saving` and `replacing`: a game is as it was left, shard for shard, and its last
  plate's stars are kept however soon you leave.
- `layout` tries 28 windows, with a mouse and with a touch screen.

Those read the page's SVG and its layout. The scripts in `test/` check the built page: `fonts.py`
samples larger fonts, `contrast.py` reads the pixels in high contrast, and `mark.py` those of a number
on the blue mark. `browser.py` checks that no style turns off a clip, that the words keep their size
and have room on a small screen, that a toss is heard until you mute or leave, and that a commission
opens with all 999 saved. Nothing checks what the sounds are like.

The tests try each commission's tosses at five slips. `slow/vet.stet`, which the gate doesn't run,
tries all 35 in whole millimeters and degrees, and finds that each fills its own pile's gaps. Since
the fitter fills the most gaps, they then finish the commission in any order and any combination.

## The code

A `Puzzle` is a `Mosaic`, which is one of the five, or a commission. Its `Design` has its picture and
its `Kit`, which is its piles and how worn their chalk is. A `Game` is one attempt at it, and a
`Sitting` is that game as the page has it.

- `site/src/rules/` has the geometry, the cracks, the fitter and the game, with no vars or views.
  The fitter's promises are in `fitter.stet`, and build on the rules in `assignment.stet`. It fills
  gaps by `search.stet`, and then sets closer shards by `replacement.stet`. The two `_proof.stet`
  files have the lemmas. The search is used in place of `graph`'s, whose claim doesn't say that the
  result is the largest.
- `site/src/content/` has the plates and the pictures. A mosaic's gaps are traced from its maker's
  own tosses, so a change to how cracks run reshapes them. `content/series.tests` then fails, and
  you should look at all five pictures before you update it.
- `site/src/content/motifs/` has the commissions' seven motifs and eight palettes, and
  `site/src/content/commissions/` drafts their piles. Most drafts aren't fair to play, so
  `ledger.txt` says which to use. `slow/vet.stet` writes it, in about three minutes on four cores,
  and has the command at its top. People share numbers, so change nothing that alters a commission.
- In `site/src/`, `play.stet` has the page's state, `sitting.stet` says how a game opens,
  `words.stet` chooses the maker's remark, `views/` draws it all, and `record.stet` saves it. A game
  is saved as its tosses, so a change to the cracks or the fitter also changes saved games.
- `site/layouts.css` has every rule that depends on the window's size, in one block for each layout:
  a laptop's, an upright one, a sideways one, and one for a large font in a narrow window.

It uses Stet's look, icons, tabs and dialog. It leaves out toasts, since the maker's advice has to
stay in view while you aim; shortcuts, since the sliders and buttons already take keys; and tooltips,
since the help covers the controls, on a touch screen too. A commission's number is typed in a plain
field, since a combobox's list of 999 bare numbers would help nobody choose.

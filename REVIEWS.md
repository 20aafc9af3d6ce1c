# Reviews

Nothing below is still open. The ticket "Let every player read the game" had the three bugs, the
hidden numbers and the weak claim mended. The owner left the rest as it was, and README.md says so.

## 2027-01-08, after "Set the closer shard"

**No bug was found.** A toss is given as height, reach, spin.

### What was tried

- **The rules, on all 999 commissions and the five mosaics.** In 700,000 random hits, none panicked,
  crossed two cracks or started the wrong number. In 22,000 random games, no gap was emptied, no
  shard five points closer was left over, the remark's counts added up, and a replay set the same
  shards. In 141,000 near fits, the estimate of overlap was within README.md's 4 points.
- **The built page, in Chromium.** Each commission opened within half a second on a saved game of
  tosses 3 mm and 2°/s out, with three stars. In 249 random games it showed the shards that the
  rules had set, and on 82 plates the shards' areas added up to the plate's.
- **Doing things twice, or at a bad moment:** double taps, a held Enter, sliders on a slow
  processor, typing a number or being asked a question as the last plate lands, starting over as a
  shard is lifted out, and reloading in each part of a toss.
- **Saving and finding:** two tabs, full storage, a saved game cut short, odd addresses and Back.
- **The longest remarks,** in 35 windows, with a mouse and with a touch screen.

### For the owner to decide

Each of these keeps to README.md, but could disappoint a player.

1. **An old tab can erase a finished picture without asking.** Open the Regatta in two tabs. Run out
   of plates in the first (290, 0, 0 three times), and finish it in the second (125, -25, -50).
   "Try again" in the first then clears the second's saved game. The best stars stay. Agreeing to
   "Show me how" does the same. Should a tab clear only the game that it shows?
2. **A later plate can turn perfect gaps rough.** On the Sunflower, toss Lemonade at 275, -35, -25,
   which fills gaps 9 to 13 at 100%. Toss the other at 275, -29, -30. Shards move over to fill more
   gaps, as SPEC.md asks, and gaps 9 and 10 drop to 80%. The remark doesn't mention it.
3. **Perfect tosses can finish with a rough gap.** On Commission 3, make the maker's tosses: Marigold
   at 275, 34, 15, Ivy at 275, 18, 70, and Lagoon at 225, 21, -90. Gap 3 ends at 85%. Its perfect
   shard was put in gap 6, to fill one more, and Ivy's then replaced it for good. With the piles in
   order, 99, 131, 186, 294, 527, 674, 861 and 927 also end with a gap under 90%. Should a replaced
   shard try the other gaps?
4. **A perfect shard can go to a gap that a leftover would have filled as well.** On Commission 527,
   toss Marigold at 225, -33, -11, and then at 225, -38, -15. Gap 5 stays at 88%. Its perfect shard
   goes in gap 4 at 84%, and one that fits gap 4 slightly better goes to the bench. Swapping them
   would fill as many gaps, both more closely.
5. **The closest shard doesn't always get a gap that's open, or that a shard moves out of.** On
   Commission 236, toss Lagoon at 225, 21, -31, and then at 225, 24, -30. Gap 2's shard moves over.
   The gap gets one at 88%, and one at 91% goes to the bench. The ticket's "the closest does" has
   been taken to cover only replacements. Should it cover these too?

### A claim that says less than its rule

`Fitter.add` doesn't claim all of "a set shard moves only if that fills more gaps". Its `moved` may
hold one shard in two gaps. So the claim would let a shard move to an open gap, to make way for one
five points closer that could have filled the open gap itself. The prover accepts such a `moved`.
The code doesn't do this, and `assign` has the whole claim for its own step.

## 2027-01-08, a second look at the same code

**Three small bugs were found,** each seen on the built page in Chromium. None loses a game or a
star. A toss is given as height, reach, spin, and each case begins with nothing saved.

### Bugs, worst first

1. **With a larger font in the browser's settings, the game doesn't fit the window.**
   - Input: set the font size to "Large" (20 pixels), and open the Regatta in a window of 1366 by 650.
   - Right: all of it shows. README.md says "The whole game is in view in any window of at least 360
     by 640, or at least 740 by 360", and makes no exception for the font.
   - Seen: the page scrolls by 90 pixels. "Toss the plate" is wholly below the window, and the Spin
     slider, the remark and the plate are cut off. On Commission 3 it scrolls at 1280 by 720 too. At
     "Very large" (24 pixels), that commission's "0 of 11 gaps filled" is printed over its remark at
     800 by 900, and at 900 by 700 the Rooster's and the commissions' tabs are out of sight.
2. **In high contrast, the chosen pile's name can't be read.**
   - Input: turn on forced colors, as a Windows contrast theme does, and open Commission 3. This was
     tried with Chromium's emulation of them.
   - Right: "Marigold" is as plain as "Ivy" and "Lagoon" beside it. The remarks call piles by name,
     and the setting is there to make text easier to read.
   - Seen: it's white on cream in the light theme, where "2 left" is faint too, and black on nearly
     black in the dark one.
3. **The maker can fault a toss for being "0 mm from the right spot".**
   - Input: on Commission 387, choose Delft and toss at 275, -28, -195. A spin of 286 does it too.
   - Right: advice that the player can act on. The toss is 0.3 mm out and leaves gap 5 open, so the
     remark mustn't say that it was no distance out.
   - Seen: "4 of the 19 shards found a gap. That was the right force, but 0 mm from the right spot."
     The advice stays up for the next plate. The search below found it on no other pile.

### For the owner to decide

1. **On at least 24 commissions, a hit about 1 mm out can leave a chalked gap open.** README.md's
   allowance covers only the maker's exact height. On Commission 762, Poppy at 175, 17, 47 fills its
   gaps, but at 176, 17, 47 it doesn't. Players aim by the blue mark, and can reach one spot by many
   tosses. Should the allowance be a distance on the plate?
2. **The blue mark can hide a gap's number as a commission opens,** as it does 2 on Commission 783,
   and 1 on 915. Moving the mark uncovers it.

### What was tried

- **The maker's advice,** on 190,000 hits within 1.5 mm of the right spot, with the right force
  and many heights and spins, over every pile. On the five mosaics, each filled all of its pile's gaps.
- **Pixels.** On 90 commissions, the picture after play matched the one on a new page. Sample plates,
  pictures and frames of a replacement were looked at, and the screen was turned as shards traveled.
- **7,500 random window sizes** within README.md's limits, in six states, with a mouse or a touch
  screen. With the usual font, nothing scrolled, overlapped or was too small.
- **Browser settings:** font sizes, forced colors, a light theme, and storage that's blocked outright.
- **Leaving for another site and coming back,** with and without the browser's page cache, in the
  middle of a toss, and after another tab had played.
- **Input:** the keyboard alone, a drag that's held past a game's end, two mouse buttons at once, and
  5,800 random taps, keys, two-finger drags and resizes. Nothing threw, and 119 reloads lost nothing.
- **A long visit.** Stepping through all 999 commissions left the heap at 6 MB.

// A closer shard takes the place of a rougher one.
import test_tabs { BrowserTab, becomes_true, css, open_tab, wait }
import ./aims
import ./content/puzzle { Puzzle }
import ./player {
  Stage, open_gaps, pick, remark, saved_toss, stars, start_toss, toss_plate, toss_until, wait_for,
}
import ./rules/fitter { likeness }
import ./rules/toss { Toss }
import ./svg { attribute }
import ./views/paths

with test_tabs

const goldfish = Puzzle.mosaic(:goldfish)
const ivy = 1
const rough = Toss { height: 225, reach: -40, spin: -5 }
const perfect = aims.weed

fn take_ivy(tab: BrowserTab) {
  pick(tab, "Goldfish")
  tab.click("Ivy, 2 left")
}

// The gaps that show one of this toss's shards, by the numbers that a player sees, and each shard's
// overlap as a percentage.
fn held_from(tab: BrowserTab, puzzle: Puzzle, pile: Int, made: Toss) -> List<(Int, Int)> {
  kit = puzzle.design().kit
  shards = kit.piles[pile].plate.shatter(made.strike())
  var held = List<(Int, Int)>()
  for number, gap in kit.traced().0 {
    edge = css("#gap-{number} .set .broken-edge")
    if tab.count(edge) == 0 { continue }
    shown = tab.attribute(edge, "d")
    shard = shards.first_where(it => shown == paths.closed(it.outline)) else continue
    percent = (100.0 * likeness(shard, gap).overlap).round().to_int() else panic("it's a share")
    held.push((number + 1, percent))
  }

  held
}

// The outline of the shard in each of these gaps, by the numbers that a player sees.
fn edges_in(tab: BrowserTab, gaps: [Int]) -> List<Text> {
  gaps.map(gap => attribute(tab, "#gap-{gap - 1} .broken-edge", "d"))
}

const all_perfect: List<(Int, Int)> = [(4, 100), (5, 100), (6, 100), (7, 100)]

test "a perfect toss replaces rough shards, which don't go to the bench" {
  set_time_limit(120s)
  tab = open_tab("/")
  take_ivy(tab)
  toss_plate(tab, rough)
  expect held_from(tab, goldfish, ivy, rough) == [(4, 86), (6, 86)]
  toss_plate(tab, perfect)
  expect held_from(tab, goldfish, ivy, perfect) == all_perfect
  expect tab.count(css(".leftover")) == 9 and tab.count(css("#mosaic .broken-edge")) == 4
  expect remark(tab)
    == "2 of the 13 shards found a gap, and 2 replaced rougher ones. That's all I need from the Ivy plates."
}

test "a gain of four points replaces nothing, and one of eight does" {
  set_time_limit(120s)
  tab = open_tab("/")
  take_ivy(tab)
  near = Toss { height: 225, reach: -48, spin: 15 }
  toss_plate(tab, near)
  expect held_from(tab, goldfish, ivy, near) == [(4, 96), (5, 96), (6, 92), (7, 92)]
  tab.click("Ivy, 1 left")
  toss_plate(tab, perfect)
  expect held_from(tab, goldfish, ivy, near) == [(4, 96), (5, 96)]
  expect held_from(tab, goldfish, ivy, perfect) == [(6, 100), (7, 100)]
  expect tab.count(css(".leftover")) == 11
  expect remark(tab)
    == "None of the 13 shards found a gap, but 2 replaced rougher ones. That's all I need from the Ivy plates."
}

test "neither a rougher shard nor one that's just the same replaces any" {
  set_time_limit(120s)
  tab = open_tab("/")
  take_ivy(tab)
  toss_plate(tab, perfect)
  tab.click("Ivy, 1 left")
  toss_plate(tab, rough)
  expect held_from(tab, goldfish, ivy, perfect) == all_perfect
  expect remark(tab) == "None of the 14 shards found a gap. That's all I need from the Ivy plates."
  player.start_over(tab)
  tab.click("Ivy, 2 left")
  for _ in 0..2 { toss_plate(tab, rough) }

  // The two plates' shards look alike, so it's the bench that shows the second's were all left.
  expect held_from(tab, goldfish, ivy, rough) == [(4, 86), (6, 86)]
  expect tab.count(css(".leftover")) == 14
  expect remark(tab) == "None of the 14 shards found a gap. That was the last of the Ivy plates."
}

test "the closer of two shards is set, by the plate that finishes a commission" {
  set_time_limit(120s)
  tab = open_tab("/#1")
  (first, second) =
    (Toss { height: 225, reach: 35, spin: 60 }, Toss { height: 225, reach: 26, spin: 65 })
  toss_plate(tab, first)
  expect held_from(tab, :commission(1), 0, first) == [(2, 81)]
  toss_plate(tab, second)
  held = held_from(tab, :commission(1), 0, second)
  expect held.size == 3 and held[1] == (2, 97) and stars(tab) == 2
  expect remark(tab) == "Every gap filled from 2 plates. Lovely! It can be done with 1."
}

test "a shard replaces one from another kind of plate" {
  set_time_limit(120s)
  tab = open_tab("/#42")
  piles = Puzzle.commission(42).design().kit.piles.map(it => it.plate.name)
  [picnic, poppy] = ["Picnic", "Poppy"].map(name => piles.find(name) else panic("42 has both"))
    else panic("there are two")
  (first, second) =
    (Toss { height: 275, reach: -17, spin: -15 }, Toss { height: 275, reach: 17, spin: 60 })
  tab.click("Picnic, 2 left")
  toss_plate(tab, first)
  before = held_from(tab, :commission(42), picnic, first)
  expect before.map(it => it.0) == [5, 6, 8] and before[2] == (8, 82)
  tab.click("Poppy, 2 left")
  toss_plate(tab, second)
  after = held_from(tab, :commission(42), poppy, second)
  expect after.map(it => it.0) == [8, 9, 10] and after[0] == (8, 98)
  expect held_from(tab, :commission(42), picnic, first) == before[..2]
  expect remark(tab)
    == "2 of the 20 shards found a gap, and 1 replaced a rougher one. That's all I need from the Poppy plates."
}

test "a set shard doesn't move over for a closer one that can take the open gap itself" {
  set_time_limit(120s)
  tab = open_tab("/#30")
  puzzle = Puzzle.commission(30)
  (first, second) =
    (Toss { height: 175, reach: -32, spin: 33 }, Toss { height: 175, reach: -39, spin: 9 })
  tab.click("Marmalade, 2 left")
  toss_plate(tab, first)
  expect held_from(tab, puzzle, 0, first) == [(2, 87)]
  toss_plate(tab, second)
  expect held_from(tab, puzzle, 0, first) == [(2, 87)]
  held = held_from(tab, puzzle, 0, second)
  expect held.map(it => it.0) == [1, 3] and held[1] == (3, 86)
  expect remark(tab)
    == "2 of the 13 shards found a gap. That's all I need from the Marmalade plates."
}

test "two perfect shards move over to fill more gaps, and rougher ones take their places" {
  set_time_limit(120s)
  tab = open_tab("/")
  (sunflower, lemonade) = (Puzzle.mosaic(:sunflower), 1)
  (first, second) =
    (Toss { height: 275, reach: -35, spin: -25 }, Toss { height: 275, reach: -29, spin: -30 })
  pick(tab, "Sunflower")
  tab.click("Lemonade, 2 left")
  toss_plate(tab, first)
  expect held_from(tab, sunflower, lemonade, first)
    == [(9, 100), (10, 100), (11, 100), (12, 100), (13, 100)]
  before = edges_in(tab, [9, 10, 11, 12, 13])
  tab.click("Lemonade, 1 left")
  toss_plate(tab, second)
  expect edges_in(tab, [6, 5, 11, 12, 13]) == before
  fresh = held_from(tab, sunflower, lemonade, second)
  expect fresh.map(it => it.0) == [2, 3, 9, 10] and fresh[2..] == [(9, 80), (10, 80)]
  expect tab.is_visible("9 of 13 gaps filled") and tab.count(css(".leftover")) == 16
  expect remark(tab)
    == "4 of the 20 shards found a gap. That's all I need from the Lemonade plates."
}

test "a replaced shard tries no other gap, so the maker's own tosses can leave a rough one" {
  set_time_limit(120s)
  tab = open_tab("/#3")
  puzzle = Puzzle.commission(3)
  tosses = [
    Toss { height: 275, reach: 34, spin: 15 },
    Toss { height: 275, reach: 18, spin: 70 },
    Toss { height: 225, reach: 21, spin: -90 },
  ]

  tab.click("Marigold, 2 left")
  toss_plate(tab, tosses[0])
  expect held_from(tab, puzzle, 0, tosses[0]).map(it => it.0) == [1, 2, 3, 6]
  tab.click("Ivy, 2 left")
  toss_plate(tab, tosses[1])
  expect remark(tab)
    == "3 of the 18 shards found a gap, and 1 replaced a rougher one. That's all I need from the Ivy plates."
  expect held_from(tab, puzzle, 0, tosses[0]).map(it => it.0) == [1, 2, 3]
  expect held_from(tab, puzzle, 1, tosses[1]).has((6, 100))
  tab.click("Lagoon, 2 left")
  toss_plate(tab, tosses[2])
  held = [0, 1, 2].flat_map(pile => held_from(tab, puzzle, pile, tosses[pile]))
  expect held.size == 11 and held.filter(it => it.1 != 100) == [(3, 85)]
  expect tab.is_visible("Finished!") and stars(tab) == 3
}

test "the last plate of a game that's lost replaces a shard too, and a reload keeps it" {
  set_time_limit(120s)
  tab = open_tab("/#1")
  (second, last) =
    (Toss { height: 225, reach: 33, spin: 60 }, Toss { height: 225, reach: 26, spin: 50 })
  player.toss_unaimed(tab, 1)
  toss_plate(tab, second)
  expect held_from(tab, :commission(1), 0, second) == [(2, 84)]
  toss_plate(tab, last)
  (held, leftovers) = (held_from(tab, :commission(1), 0, last), tab.count(css(".leftover")))
  expect held.map(it => it.0) == [1, 2] and held[1] == (2, 93)
  expect tab.is_visible("Out of plates") and stars(tab) == 1
  tab.reload()
  expect held_from(tab, :commission(1), 0, last) == held and stars(tab) == 1
  expect tab.count(css(".leftover")) == leftovers
}

test "a game that was saved before shards replaced each other opens as if they had" {
  tab = open_tab("/")
  tosses = [saved_toss(ivy, rough), saved_toss(ivy, perfect)]
  player.save_games(tab, [(:goldfish, tosses)])
  pick(tab, "Goldfish")
  expect held_from(tab, goldfish, ivy, perfect) == all_perfect
}

// Starts the perfect toss over the rough one. It returns a selector for the edge of each of the two
// rough shards, which are in gaps 4 and 6.
fn toss_to_replace_two(tab: BrowserTab) -> List<Text> {
  take_ivy(tab)
  toss_plate(tab, rough)
  edges = [3, 5].map(gap => ".broken-edge[d='{attribute(tab, "#gap-{gap} .broken-edge", "d")}']")
  tab.set_frame_rate(20)
  start_toss(tab, perfect)
  edges
}

test "in no frame does a replaced gap's number come back, or its rougher shard go to the bench" {
  set_time_limit(120s)
  tab = open_tab("/")
  edges = toss_to_replace_two(tab)
  always(
    () => tab.count(css("#gap-3 .tag, #gap-5 .tag")) == 0
      and not tab.is_visible(css("#gap-3 .wash"))
      and edges.all(it => tab.count(css(it)) <= 1 and tab.count(css("#bench {it}")) == 0),
    () => wait(6s),
  )

  expect tab.is_visible(css("#gap-0 .wash")) and open_gaps(tab) == ["1", "2", "3"]
  expect edges.all(it => tab.count(css(it)) == 0) and tab.count(css(".lifted")) == 0
}

test "a rougher shard stays until the closer one arrives, and then rises and fades" {
  set_time_limit(120s)
  tab = open_tab("/")
  (nth, gap) = each((0, 3), (1, 5))
  edge = toss_to_replace_two(tab)[nth]
  lifted = ".lifted:has({edge})"
  place = tab.bounding_box(css(edge))
  always(
    () => tab.count(css("#gap-{gap} {edge}, {lifted}")) == 1,
    () => expect becomes_true(6s, () => tab.count(css(lifted)) == 1),
  )

  // The perfect shard has just the gap's outline, and is over it by now.
  closer = ".traveler:has(> .broken-edge[d='{attribute(tab, "#gap-{gap} .mortar", "d")}'])"
  (arrived, hollow) =
    (tab.bounding_box(css("{closer} > .broken-edge")), tab.bounding_box(css("#gap-{gap} .mortar")))
  expect (arrived.x - hollow.x).abs() < 8.0 and (arrived.y - hollow.y).abs() < 8.0
  expect (tab.bounding_box(css(edge)).y - place.y).abs() < 8.0
  expect attribute(tab, lifted, "opacity") == "1"

  wait(550ms)
  expect tab.bounding_box(css(edge)).y < place.y - 25.0
  expect 0.1 < (attribute(tab, lifted, "opacity").to_float() else panic("it's a number")) < 0.9
  wait(400ms)
  expect attribute(tab, lifted, "opacity") == "0"
}

test "one shard moves over while another is replaced, and a reload leaves each where it is" {
  set_time_limit(120s)
  tab = open_tab("/")
  sunflower = Puzzle.mosaic(:sunflower)
  (first, second) =
    (Toss { height: 275, reach: 5, spin: 72 }, Toss { height: 275, reach: 4, spin: 69 })
  pick(tab, "Sunflower")
  toss_plate(tab, first)
  before = held_from(tab, sunflower, 0, first)
  toss_until(tab, second, :lifting, within: 6s)
  expect tab.count(css(".lifted")) == 1 and tab.count(css(".traveler")) == 20 + 1
  wait(4s)
  expect remark(tab).starts_with("2 of the 20 shards found a gap, and 1 replaced a rougher one.")
  (kept, fresh) = (held_from(tab, sunflower, 0, first), held_from(tab, sunflower, 0, second))
  expect kept.size == before.size - 1 and kept.count(it => not before.has(it)) == 1
  expect fresh.size == 3 and tab.count(css(".leftover")) == 17
  tab.reload()
  pick(tab, "Sunflower")
  expect held_from(tab, sunflower, 0, first) == kept
    and held_from(tab, sunflower, 0, second) == fresh
}

test "with reduced motion, the change is immediate" {
  set_time_limit(120s)
  tab = open_tab("/")
  tab.set_reduced_motion(true)
  edges = toss_to_replace_two(tab)
  expect held_from(tab, goldfish, ivy, perfect) == all_perfect
  expect edges.all(it => tab.count(css(it)) == 0)
}

test "leaving while the shards travel keeps the closer ones, and nothing of the rougher" {
  set_time_limit(120s)
  tab = open_tab("/")
  edges = toss_to_replace_two(tab)
  wait_for(tab, each(Stage.fitting, Stage.lifting), within: 6s)
  if each(true, false) { pick(tab, "Regatta") } else { tab.reload() }
  expect tab.count(css("#mosaic .broken-edge")) == 0
  pick(tab, "Goldfish")
  expect held_from(tab, goldfish, ivy, perfect) == all_perfect
  expect edges.all(it => tab.count(css(it)) == 0) and tab.count(css(".lifted")) == 0
}

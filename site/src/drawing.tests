// Reads the drawings back, to see that they show what the rules worked with.
import test_tabs { BrowserTab, becomes_true, css, open_tab, wait }
import ./aims
import ./content/cupboard
import ./content/series { Mosaic }
import ./player { aim, let_fly, toss_plate, toss_until, wait_for }
import ./rules/game { Game }
import ./rules/outline { Point, centroid, covers }
import ./rules/rim { Form }
import ./rules/toss { Toss }
import ./rules/vector { xy }
import ./svg { attribute, clip_path, coincide, corners, points, position }
import ./views/paths

with test_tabs

// The color and shape of each of the Picnic plate's six coats, which follow its ground.
fn coats(tab: BrowserTab, within: Str) -> List<(Text, Text)> {
  selectors = List.filled_by(6, i => "{within} .glazed path:nth-child({i + 2})")
  selectors.map(coat => (attribute(tab, coat, "fill"), attribute(tab, coat, "d")))
}

// The outline that a piece's pattern is clipped to.
fn clip(tab: BrowserTab, within: Str) -> Text {
  attribute(tab, clip_path(tab, "{within} .glazed"), "d")
}

test "each shard shows the plate's own pattern, through its own outline" {
  tab = open_tab("/")
  whole = coats(tab, "#bench")
  expect whole[5] == ("#f5bd2a", "M-85 0A85 85 0 0 1 85 0A85 85 0 0 1 -85 0Z")

  // This is a little off the maker's toss, so that no shard has just its gap's shape.
  toss = Toss { height: 125, reach: -28, spin: -40 }
  toss_plate(tab, toss)
  shards = cupboard.picnic.shatter(toss.strike())
  places = [
    ("#gap-0", Point { x: -500, y: -200 }),
    ("#gap-1", Point { x: 300, y: -500 }),
    ("#gap-2", Point { x: 600, y: 400 }),
    (".leftover", Point { x: -300, y: 600 }),
  ]

  for (place, spot) in places {
    shard = shards.first_where(it => covers(it.outline, spot)) else panic("that's on the plate")
    expect coats(tab, place) == whole and clip(tab, place) == paths.closed(shard.outline)
  }
}

test "a perfect shard lies just over its gap, where the number was" {
  tab = open_tab("/")
  number_at = position(attribute(tab, "#gap-0 .tag", "transform"))
  toss_plate(tab, aims.all_sails)
  for gap in 0..3 {
    expect attribute(tab, "#gap-{gap} .set", "transform")
      == attribute(tab, "#gap-{gap} .hollow", "transform")
  }

  // The first sail's center is 742 from the strike, which is put at (1410, 2680) beside the mast.
  expect (position(attribute(tab, "#gap-0 .set", "transform")) - xy(933.0, 2112.0)).length() < 8.0
  expect (number_at - xy(933.0, 2112.0)).length() < 8.0
}

test "a shard sets off from where it lay on the bench" {
  set_time_limit(120s)
  tab = open_tab("/")
  toss_until(tab, aims.all_sails, :parting, within: 3s)
  expect tab.count(css(".leftover")) == 4
  wait(300ms)
  lying = tab.bounding_boxes(css(".leftover .broken-edge"))[3]
  wait_for(tab, :fitting, within: 1s)
  expect tab.count(css(".traveler")) == 4
  leaving = tab.bounding_boxes(css(".traveler .broken-edge"))[3]
  expect leaving.x.is_near(lying.x, 1.0) and leaving.y.is_near(lying.y, 1.0)
  expect leaving.width.is_near(lying.width, 1.0)
}

test "leftovers lie as they did in the plate, but a little apart" {
  tab = open_tab("/")
  toss_plate(tab, aims.smash)
  for i, shard in cupboard.picnic.shatter(aims.smash.strike()) {
    leftover = ":nth-child({i + 1} of .leftover)"
    parted = shard.outline.map(corner => corner.vector() + centroid(shard.outline) * 0.13)
    expect coincide(corners(tab, "{leftover} > .broken-edge", leftover), parted)
  }
}

test "the blue mark's arms point the way that the cracks then go" {
  set_time_limit(120s)
  tab = open_tab("/")
  aim(tab, Toss { height: 175, reach: 0, spin: 0 })
  arms = points(attribute(tab, ".starts", "d")).filter(end => end.length() > 0.0)
  let_fly(tab)
  wait_for(tab, :cracking, within: 2s)
  expect tab.count(css(".cracks")) == 1
  bends = points(attribute(tab, ".cracks", "d"))
  expect arms.size == 5 and arms.all(end => bends.any(bend => (bend - end).length() < 35.0))
}

test "a plate has only its own chalk, and its pile shrinks when it's broken" {
  set_time_limit(120s)
  tab = open_tab("/")
  player.pick(tab, "Goldfish")
  tab.click("Ivy, 2 left")
  dots = points(attribute(tab, ".chalk", "d"))
  expect tab.count(css(".shelf .lip")) == 4

  // The right toss leaves every dot on the edge of a shard that's used.
  toss_plate(tab, aims.weed)
  edges = [3, 4, 5, 6].flat_map(gap => points(clip(tab, "#gap-{gap}")))
  expect dots.size > 100 and dots.all(dot => edges.has(dot))
  expect tab.count(css(".shelf .lip")) == 3
}

test "the bench shows all of a plate's flaws, and then all the cracks that they bent" {
  set_time_limit(120s)
  tab = open_tab("/")
  tab.set_frame_rate(10)
  player.pick(tab, "Rooster")
  tab.click("Harvest, 2 left")
  clay = cupboard.harvest.clay
  expect tab.count(css(".flaw")) == 5
  for i, flaw in clay.flaws {
    expect position(attribute(tab, ":nth-child({i + 1} of .flaw)", "transform")) == flaw
  }

  toss = Toss { height: 290, reach: -30, spin: 0 }
  toss_until(tab, toss, :cracking, within: 2s)
  expect tab.count(css(".cracks")) == 1
  drawn = attribute(tab, ".cracks", "d")[1..].split('M').list().map(line => points("M{line}"))
  cracks = clay.fracture(toss.strike()).cracks
  expect drawn.size > 7 and drawn == cracks.map(line => line.map(bend => bend.vector()))

  // They spread from the strike, and are all in view before the shards part.
  shock = clip_path(tab, ".cracks")
  expect attribute(tab, shock, "cx") == "300" and attribute(tab, shock, "cy") == "0"
  expect (attribute(tab, shock, "r").to_float() else 999.0) < 300.0
  expect becomes_true(1s, () => (attribute(tab, shock, "r").to_float() else 0.0) > 1400.0)
}

// Tosses a plate, and waits for the cracks to be uncovered this far from the strike.
fn cracks_spread_to(tab: BrowserTab, toss: Toss, distance: F64) -> Bool {
  tab.set_frame_rate(20)
  toss_until(tab, toss, :cracking, within: 2s)
  expect tab.count(css(".cracks")) == 1
  shock = clip_path(tab, ".cracks")
  becomes_true(
    1s,
    () => tab.count(css(shock)) == 1
      and (attribute(tab, shock, "r").to_float() else 0.0) > distance,
  )
}

test "a crack from corner to corner is drawn all the way to the rim" {
  set_time_limit(120s)
  tab = open_tab("/")
  player.pick(tab, "Rooster")
  tab.click("Harvest, 2 left")
  toss = Toss { height: 244, reach: 99, spin: -33 }
  bends = cupboard.harvest.clay.fracture(toss.strike()).cracks.flat_map(line => line)
  farthest = bends.map(bend => (bend.vector() - toss.strike().spot).length()).max() else 0.0
  expect farthest > 2080.0 and cracks_spread_to(tab, toss, farthest)
}

test "the cracks are uncovered right across a plate of any form" {
  set_time_limit(120s)
  form = Form.all[each(0..4)]
  widest = 2.0 * (form.rim().map(corner => corner.vector().length()).max() else 0.0)
  (title, plate) = match form {
    :round => ("Goldfish", cupboard.marmalade)
    :oval => ("Goldfish", cupboard.ivy)
    :octagon => ("Butterfly", cupboard.delft)
    :cushion => ("Sunflower", cupboard.lemonade)
  }

  tab = open_tab("/")
  player.pick(tab, title)
  tab.click("{plate.name}, 2 left")
  expect plate.clay.form == form and cracks_spread_to(tab, Toss { height: 60 }, widest)
}

test "no flaw overlaps a gap's number, which is written on its own shard" {
  set_time_limit(120s)
  tab = open_tab("/")
  mosaic = Mosaic.all[each(0..5)]
  player.pick(tab, mosaic.title)
  game = Game(mosaic.design().kit)
  for index, pile in game.piles {
    tab.click("{pile.plate.name}, {pile.count} left")
    for i, mark in game.chalk_on(index) {
      number = position(attribute(tab, "#bench > :nth-child({i + 1} of .tag)", "transform"))
      expect covers(game.fitter.gaps[mark.gap].outline, Point.near(number))

      // A number's disc and a flaw's outer ring, each with half of its stroke.
      expect pile.plate.clay.flaws.all(flaw => (flaw - number).length() > 82.5 + 138.5)
    }
  }
}

// test/mark.py reads these numbers' pixels.
test "a commission that opens with the mark on a number has its numbers and the usual aim" {
  set_time_limit(120s)
  (number, plate) = each((915, "Ivy"), (783, "Harvest"))
  tab = open_tab("/#{number}")
  expect tab.name_of(css("#bench")) == "The {plate} plate"
  expect tab.texts(css("#bench .tag")) == ["1", "2", "3"]
  expect player.readings(tab) == ["220 cm, 6 cracks", "50 mm short", "none"]
}

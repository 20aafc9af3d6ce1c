// Every piece of china shows its own part of its own plate's pattern, wherever it's drawn.
import test_tabs { BrowserTab, becomes_true, css, open_tab }
import ./content/cupboard
import ./content/series { Mosaic }
import ./player { toss_plate, toss_until, wait_for }
import ./rules/game { Game }
import ./rules/outline { Point }
import ./rules/pattern { Pattern }
import ./rules/plate { Plate, Shard }
import ./rules/toss { Toss }
import ./svg { attribute, clip_path }
import ./views/paths

with test_tabs

fn expect_glazed(tab: BrowserTab, piece: Str, outline: [Point], pattern: Pattern) {
  (glazed, edge) = ("{piece} > .glazed", paths.closed(outline))
  clip = clip_path(tab, glazed)
  expect attribute(tab, clip, "d") == edge

  // A transform would slide the pattern under the outline.
  expect tab.count(css("{glazed}[transform], {glazed} [transform], {clip}[transform]")) == 0
  layers = [(pattern.ground, edge)] + pattern.coats.map(coat => (coat.glaze, paths.painted(coat)))
  expect tab.count(css("{glazed} > *")) == layers.size
  for i, (glaze, shape) in layers {
    expect attribute(tab, "{glazed} > [fill='{glaze.color}']:nth-child({i + 1})", "d") == shape
  }
}

// Each of these shards is drawn once in this place, and no other is.
fn expect_shards(tab: BrowserTab, place: Str, shards: [Shard]) {
  expect tab.count(css("{place} > .broken-edge")) == shards.size
  for shard in shards {
    piece = "{place}:has(> .broken-edge[d='{paths.closed(shard.outline)}'])"
    expect_glazed(tab, piece, shard.outline, shard.pattern)
  }
}

fn expect_plate(tab: BrowserTab, place: Str, plate: Plate) {
  expect_glazed(tab, place, plate.clay.form.rim(), plate.pattern)
}

fn set_shards(game: Game) -> List<Shard> {
  game.fitter.assignment.filter_map(filler => filler.map(number => game.fitter.shards[number]))
}

// The Sunflower has the most gaps, and each of these plates breaks into twenty shards.
test "each shard keeps its part of the pattern in the yard, on the bench, in the air and when set" {
  set_time_limit(180s)
  tab = open_tab("/")
  tab.set_frame_rate(5)
  player.pick(tab, "Sunflower")
  var game = Game(Mosaic.sunflower.design().kit)
  tosses = [Toss { height: 275, reach: -9, spin: 94 }, Toss { height: 275, reach: -27, spin: -35 }]
  for pile, toss in tosses {
    shards = game.piles[pile].plate.shatter(toss.strike())
    expect shards.size == 20
    toss_until(tab, toss, :parting)
    expect_shards(tab, "#yard g", shards)
    expect_shards(tab, ".leftover", shards)

    wait_for(tab, :fitting, within: 2s)
    expect_shards(tab, ".traveler", shards)
    expect_shards(tab, ".set", set_shards(game))

    expect becomes_true(4s, () => tab.count(css(".traveler")) == 0)
    expect game.toss(pile, toss)
    used = set_shards(game)
    expect_shards(tab, ".set", used)
    expect_shards(tab, ".leftover", shards.filter(shard => not used.has(shard)))
  }

  expect game.is_complete()
}

test "a shard that moves over keeps its pattern, beside set shards from another plate" {
  set_time_limit(120s)
  tab = open_tab("/")
  player.pick(tab, "Goldfish")
  var game = Game(Mosaic.goldfish.design().kit)
  for (name, pile, toss) in [
    ("Ivy", 1, Toss { height: 225, reach: -52, spin: 35 }),
    ("Marmalade", 0, Toss { height: 175, reach: 31, spin: -39 }),
  ] {
    tab.click("{name}, 2 left")
    toss_plate(tab, toss)
    expect game.toss(pile, toss)
  }

  toss_until(tab, Toss { height: 225, reach: -36, spin: 17 }, :fitting, within: 5s)

  // Shard 1 moves while gap 1 is filled, so only their places keep their clips apart.
  mover = game.fitter.shards[1]
  expect not game.fitter.is_open(1)
  expect_glazed(tab, ":nth-child(1 of .traveler)", mover.outline, cupboard.ivy.pattern)
  expect_shards(tab, ".set", set_shards(game).filter(shard => shard != mover))
}

test "each whole plate shows its own pattern, on the shelf, in the yard and on the bench" {
  set_time_limit(120s)
  tab = open_tab("/")
  player.pick(tab, "Rooster")
  for plate in [cupboard.lagoon, cupboard.poppy, cupboard.harvest] {
    tab.click("{plate.name}, 2 left")
    pile = "[aria-label='{plate.name}, 2 left'] svg > g"
    for place in ["{pile}:first-child", "{pile}:last-child", ".flyer", ".landing", "#bench"] {
      expect_plate(tab, place, plate)
    }
  }
}

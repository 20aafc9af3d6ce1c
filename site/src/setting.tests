// How shards lie in the mosaic, and how they get there.
import test_tabs { BrowserTab, becomes_true, css, open_tab, wait }
import ./aims
import ./content/series { Mosaic }
import ./player { open_gaps, start_toss, toss_plate }
import ./rules/game { Game }
import ./rules/outline { Point, centroid }
import ./rules/shapes { overlap }
import ./rules/toss { Toss }
import ./rules/vector { Vector }
import ./svg { attribute, clip_path, coincide, corners, position }

with test_tabs

// These tosses are well off the maker's, so no shard has just its gap's shape or center, and some
// have to be turned by over 90 degrees. It plays them on a Game too, which says what the page owes.
fn roughly_finish_sunflower(tab: BrowserTab) -> Game {
  var game = Game(Mosaic.sunflower.design().kit)
  player.pick(tab, "Sunflower")
  for pile, toss in [
    Toss { height: 275, reach: -7, spin: 103 },
    Toss { height: 275, reach: -22, spin: -24 },
  ] {
    toss_plate(tab, toss)
    expect game.toss(pile, toss)
  }

  expect game.is_complete() and tab.count(css(".set")) == 13
  game
}

fn laid(outline: [Point], at: Vector, turn: F64) -> List<Vector> {
  center = centroid(outline)
  outline.map(corner => at + (corner.vector() - center).turned(turn))
}

fn edge_of(tab: BrowserTab, shard: Str) -> List<Vector> {
  corners(tab, "{shard} > .broken-edge", shard)
}

fn hollow_of(tab: BrowserTab, gap: Int) -> List<Vector> {
  corners(tab, "#gap-{gap} .mortar", "#gap-{gap} > .hollow")
}

test "each shard lies in its gap as it was found to fit" {
  set_time_limit(120s)
  tab = open_tab("/")
  fitter = roughly_finish_sunflower(tab).fitter
  var most_turn = 0.0
  for number, gap in fitter.gaps {
    shard = fitter.shards[fitter.assignment[number] else panic("every gap is filled")]
    found = shard.silhouette.likeness(gap.silhouette)
    (edge, hollow) = (edge_of(tab, "#gap-{number} .set"), hollow_of(tab, number))
    expect coincide(hollow, laid(gap.outline, gap.pose.at, gap.pose.turn))
    expect coincide(edge, laid(shard.outline, gap.pose.at, gap.pose.turn + found.turn))
    expect attribute(tab, "#gap-{number} .wash", "fill") == shard.glaze.color

    // These don't rely on the fitter: the shard covers the mortar, and is drawn on top of it.
    expect overlap(edge, hollow) >= 0.8
    shown = tab.bounding_box(css("#gap-{number} > .hollow ~ * .broken-edge"))
    expect shown.width > 0.0 and shown.overlaps(tab.bounding_box(css("#gap-{number} .mortar")))
    most_turn = max(most_turn, found.turn.abs())
  }

  expect most_turn > 90.0
}

test "whatever overhangs a gap is nipped off" {
  set_time_limit(120s)
  tab = open_tab("/")
  for number in 0..roughly_finish_sunflower(tab).fitter.gaps.size {
    // A transform on the clipped element would move its clip too.
    nip = clip_path(tab, "#gap-{number} > [clip-path]:not([transform]):has(> .set)")
    expect coincide(corners(tab, nip, nip), hollow_of(tab, number))
  }
}

test "a gap's number is in the middle of it, in the mosaic and in the chalk" {
  tab = open_tab("/")
  for number, gap in Game(Mosaic.regatta.design().kit).fitter.gaps {
    tags = ["#gap-{number} .tag", "#bench > :nth-child({number + 1} of .tag)"]
    middles = [centroid(hollow_of(tab, number).map(it => Point.near(it))), centroid(gap.outline)]
    expect coincide(tags.map(tag => position(attribute(tab, tag, "transform"))), middles)
  }
}

// Starts a toss whose shards fit only the second sail, so the shard that's there has to move to the
// first. It returns a selector for the edge of that one, and of the one that stays in the third.
fn toss_to_move_one_over(tab: BrowserTab) -> (Text, Text) {
  toss_plate(tab, aims.two_sails)
  expect open_gaps(tab) == ["1"]
  edges = [1, 2].map(gap => ".broken-edge[d='{attribute(tab, "#gap-{gap} .broken-edge", "d")}']")
  start_toss(tab, Toss { height: 125, reach: -8, spin: -49 })
  (edges[0], edges[1])
}

test "a shard that moves over shows just once in every frame, and its neighbor stays put" {
  set_time_limit(120s)
  tab = open_tab("/")
  (mover, neighbor) = toss_to_move_one_over(tab)
  always(
    () => [mover, neighbor, "#gap-2 {neighbor}"].all(it => tab.count(css(it)) == 1),
    () => {
      expect becomes_true(4s, () => tab.count(css("#gap-1 {mover}")) == 0)
      expect tab.count(css(".traveler {mover}")) == 1 and open_gaps(tab) == ["1", "2"]
      wait(4s)
    },
  )

  expect tab.count(css("#gap-0 {mover}")) == 1 and open_gaps(tab) == []
}

test "a shard that moves over sets off from its old place, and lands in its new one" {
  set_time_limit(120s)
  tab = open_tab("/")
  traveler = ".traveler:has({toss_to_move_one_over(tab).0})"
  lay = edge_of(tab, "#gap-1 .set")
  expect becomes_true(4s, () => tab.count(css(traveler)) == 1)
  expect coincide(edge_of(tab, traveler), lay)
  wait(1800ms)
  landed = edge_of(tab, traveler)
  wait(2s)
  expect coincide(landed, edge_of(tab, "#gap-0 .set"))
}

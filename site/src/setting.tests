// How shards lie in the mosaic. Each test plays the same tosses on a Game, to see what's due.
import test_tabs { BrowserTab, css, open_tab }
import ./content/series { Mosaic }
import ./player
import ./rules/game { Game }
import ./rules/outline { Point, centroid }
import ./rules/shapes { overlap }
import ./rules/toss { Toss }
import ./rules/vector { Vector }
import ./svg { attribute, clip_path, coincide, corners }

with test_tabs

// These tosses are well off the maker's, so no shard has just its gap's shape or center, and some
// have to be turned by over 90 degrees.
fn roughly_finish_sunflower(tab: BrowserTab) -> Game {
  var game = Game(Mosaic.sunflower.design().commission)
  player.pick(tab, "Sunflower")
  for pile, toss in [
    Toss { height: 275, reach: -7, spin: 103 },
    Toss { height: 275, reach: -22, spin: -24 },
  ] {
    player.toss(tab, toss.height, toss.reach, toss.spin)
    expect game.toss(pile, toss)
  }

  expect game.is_complete() and tab.count(css(".set")) == 13
  game
}

fn laid(outline: [Point], at: Vector, turn: F64) -> List<Vector> {
  center = centroid(outline)
  outline.map(corner => at + (corner.vector() - center).turned(turn))
}

fn edge_of(tab: BrowserTab, shard: Str) -> List<Vector> {
  corners(tab, "{shard} > .broken-edge", shard)
}

fn hollow_of(tab: BrowserTab, gap: Int) -> List<Vector> {
  corners(tab, "#gap-{gap} .mortar", "#gap-{gap} > .hollow")
}

test "each shard lies in its gap as it was found to fit" {
  set_time_limit(120s)
  tab = open_tab("/")
  fitter = roughly_finish_sunflower(tab).fitter
  var most_turn = 0.0
  for number, gap in fitter.gaps {
    shard = fitter.shards[fitter.assignment[number] else panic("every gap is filled")]
    found = shard.silhouette.likeness(gap.silhouette)
    (edge, hollow) = (edge_of(tab, "#gap-{number} .set"), hollow_of(tab, number))
    expect coincide(hollow, laid(gap.outline, gap.pose.at, gap.pose.turn))
    expect coincide(edge, laid(shard.outline, gap.pose.at, gap.pose.turn + found.turn))

    // These two look only at the drawing.
    expect overlap(edge, hollow) >= 0.8
    expect attribute(tab, "#gap-{number} .wash", "fill") == shard.glaze.color
    most_turn = max(most_turn, found.turn.abs())
  }

  expect most_turn > 90.0
}

test "whatever overhangs a gap is nipped off" {
  set_time_limit(120s)
  tab = open_tab("/")
  for number in 0..roughly_finish_sunflower(tab).fitter.gaps.size {
    // A transform on the clipped element would move its clip too.
    nip = clip_path(tab, "#gap-{number} > [clip-path]:not([transform]):has(> .set)")
    expect coincide(corners(tab, nip, nip), hollow_of(tab, number))
  }
}

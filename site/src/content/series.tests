import ../rules/fitter { likeness }
import ../rules/game { Game }
import ../rules/outline { Point, area, covers }
import ../rules/pattern { Glaze }
import ../rules/shapes { each_mm, in_picture, overlap }
import ../rules/toss { Toss }

test "three stars can be had in any order, and without copying the maker's tosses exactly" {
  var game = Game(Mosaic.all[each(0..5)].design().kit)
  (reach, spin) = each((0.0, 0.0), (3.0, 2.0), (3.0, -2.0), (-3.0, 2.0), (-3.0, -2.0))
  first = each(0, 1)
  for turn in 0..game.piles.size {
    pile = (first + turn) % game.piles.size
    expect game.toss(pile, game.piles[pile].makers_toss.adjusted(reach: reach, spin: spin))
  }

  expect game.stars() == 3
}

test "no mosaic is finished by tossing every plate without aiming" {
  var game = Game(Mosaic.all[each(0..5)].design().kit)
  while not game.is_over() { expect game.toss(game.next_pile(0) else 0, Toss {}) }
  expect not game.is_complete()
}

test "the gaps are inside the frame and clear of each other, and each has some chalk left" {
  game = Game(Mosaic.all[each(0..5)].design().kit)
  outlines = game.fitter.gaps.map(gap => in_picture(gap))
  for i, edge in outlines {
    expect edge.all(corner => 0 < corner.x < 4000 and 0 < corner.y < 4000)
    expect game.chalk[i].dots.size >= 3
    for j, other in outlines {
      expect i == j or not edge.any(corner => covers(other, corner))
    }
  }
}

// Gaps are traced from the maker's tosses, so a change to how cracks run reshapes the pictures. If
// that's meant, look at all five, and then put the new areas here. They're in square millimeters.
test "the gaps are still the ones that the pictures were drawn around" {
  areas = Mosaic.all.map(
    mosaic => mosaic.design().kit.traced().0.map(gap => (area(gap.outline) / 100.0).round())
  )

  expect areas == [
    [9923, 9288, 5737],
    [5604, 4863, 3154, 2737, 2220, 2156, 1279],
    [1205, 1484, 1716, 1783, 1767, 2294, 2866, 2234, 2367, 1942, 982, 801, 1405],
    [6699, 9329, 3039, 4171, 4065, 3118],
    [8838, 2338, 2450, 1025, 2051, 1763, 4378, 3088],
  ]
}

test "any toss that hits the stone starts as many cracks as the page says" (toss: Toss) {
  strike = toss.strike()
  for pile in Mosaic.all.flat_map(mosaic => mosaic.design().kit.piles) {
    if not pile.plate.clay.can_be_struck_at(strike.spot) { continue }
    cracks = pile.plate.clay.fracture(strike).cracks
    expect cracks.count(line => line[0] == Point.near(strike.spot)) == 2 + toss.height / 50
  }
}

test "for a real shard that comes close to fitting, the estimated overlap is within three points" {
  set_time_limit(120s)
  game = Game(Mosaic.all[each(0..5)].design().kit)
  var close_calls = 0
  for pile in game.piles {
    for shard in pile.plate.shatter(pile.makers_toss.adjusted(reach: 8.0, spin: -12.0).strike()) {
      for gap in game.fitter.gaps {
        found = likeness(shard, gap)
        if found.overlap < 0.7 { continue }
        laid = shard.outline.map(it => (it.vector() - shard.silhouette.center).turned(found.turn))
        hollow = gap.outline.map(it => it.vector() - gap.silhouette.center)
        expect found.overlap.is_near(overlap(laid, hollow), 0.03)
        close_calls += 1
      }
    }
  }

  expect close_calls >= 3
}

test "a real shard's glaze is within three points of covering the most of it" {
  set_time_limit(120s)
  for pile in Mosaic.all[each(0..5)].design().kit.piles {
    for shard in pile.plate.shatter(pile.makers_toss.strike()) {
      seen = each_mm(shard.outline).map(spot => pile.plate.pattern.glaze_at(spot.vector()))
      shares = Glaze.all.map(glaze => F64(seen.count(it => it == glaze)) / F64(seen.size))
      expect shares.all(share => share <= shares[Int(shard.glaze)] + 0.03)
    }
  }
}

test "set shards stay put if any shard of the new plate fits the open gap" {
  var game = Game(Mosaic.regatta.design().kit)
  expect game.toss(0, Toss { height: 125, reach: -24, spin: -14 })
  expect game.fitter.assignment == [none, 1, 0]

  // Shard 5 fits the open gap. Shard 4 is a closer fit, but only for the gap that shard 1 is in.
  expect game.toss(0, Toss { height: 125, reach: -38, spin: -32 })
  expect game.fitter.assignment == [5, 1, 0]
}

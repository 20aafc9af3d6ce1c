import ../rules/fitter { Gap }
import ../rules/game { Game }
import ../rules/outline { Outline, Point, covers }
import ../rules/toss { Toss }

fn in_picture(gap: Gap) -> Outline {
  gap.outline.map(
    corner => Point.near(
      (corner.vector() - gap.silhouette.center).turned(gap.pose.turn) + gap.pose.at
    )
  )
}

test "three stars can be had in any order, and without copying the maker's tosses exactly" {
  var game = Game(Mosaic.all[each(0..5)].design().commission)
  (reach, spin) = each((0.0, 0.0), (3.0, 2.0), (3.0, -2.0), (-3.0, 2.0), (-3.0, -2.0))
  first = each(0, 1)
  for turn in 0..game.piles.size {
    pile = (first + turn) % game.piles.size
    expect game.toss(pile, game.piles[pile].makers_toss.adjusted(reach: reach, spin: spin))
  }

  expect game.stars() == 3
}

test "no mosaic is finished by tossing every plate without aiming" {
  var game = Game(Mosaic.all[each(0..5)].design().commission)
  while not game.is_over() { expect game.toss(game.next_pile(0) else 0, Toss {}) }
  expect not game.is_complete()
}

test "the gaps are inside the frame and clear of each other, and each has some chalk left" {
  game = Game(Mosaic.all[each(0..5)].design().commission)
  outlines = game.fitter.gaps.map(gap => in_picture(gap))
  for i, edge in outlines {
    expect edge.all(corner => 0 < corner.x < 4000 and 0 < corner.y < 4000)
    expect game.chalk[i].dots.size >= 3
    for j, other in outlines {
      expect i == j or not edge.any(corner => covers(other, corner))
    }
  }
}

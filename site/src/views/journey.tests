import ../rules/pattern { Pattern }
import ../rules/shapes { points }
import ../rules/vector { xy }
import ../rules/wreck { Errand }

fn place_at(errand: Errand, progress: F64) -> (F64, F64, F64) {
  shard = Shard(points([(0, 0), (300, 0), (0, 600)]), Pattern { ground: :red })
  gaps = [1000.0, 2000.0].map(x => Gap {
    outline: shard.outline,
    glaze: :red,
    silhouette: shard.silhouette,
    pose: Pose { at: xy(x, 50.0), turn: 40.0 },
  })

  bench = BenchPosition { middle: xy(-500.0, 0.0), scale: 2.0 }
  pose = placement(Traveler { number: 0, shard, errand }, gaps, bench, progress).pose
  (pose.at.x.round(), pose.at.y.round(), pose.turn.round())
}

test "a shard that fits goes from the bench to its gap" {
  expect place_at(:fills(1), 0.0) == (-274.0, 452.0, 0.0)
  expect place_at(:fills(1), 1.0) == (2000.0, 50.0, 40.0)
}

test "a shard that replaces another travels as one that fills a gap does" {
  for progress in [0.0, 0.2, 0.5, 1.0] {
    expect place_at(:replaces(1), progress) == place_at(:fills(1), progress)
  }
}

test "a shard that doesn't fit visits a gap and comes back" {
  expect place_at(:tries(0), 0.5).0 == 1000.0
  expect place_at(:tries(0), 1.0) == (-274.0, 452.0, 0.0)
}

test "a shard that moves over goes from one gap to the other" {
  expect place_at(:moves_over(1, 0), 0.0).0 == 2000.0
    and place_at(:moves_over(1, 0), 1.0).0 == 1000.0
}

test "every shard's whole journey fits in the time that there is" (earlier: u8, later: u8) {
  count = Int(earlier) + 1 + later
  expect own_progress(0.0, earlier, count) <= 0.0 and own_progress(1.0, earlier, count) >= 1.0
}

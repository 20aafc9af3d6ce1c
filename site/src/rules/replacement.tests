// Each shard has a row, with its overlap in each gap. It matches those where that's 0.8 or more.
fn settled(before: [Int?], first_new: Size, rows: [List<F64>]) -> List<Int?> {
  gaps = List.filled_by(before.size, gap => Int(gap))
  matches = rows.map(row => gaps.filter(gap => row[gap] >= 0.8))
  set_closer(before, matches, first_new, (shard, gap) => rows[shard][gap])
}

expect settled([], 0, []) == []
expect settled([0, none], 1, [[0.8, 0.0]]) == [0, none]

test "a gain of five points replaces a shard, and one that only rounds to five doesn't" {
  expect settled([0], 1, [[0.875], [0.925]]) == [1]
  expect settled([0], 1, [[0.875], [0.9249]]) == [0]
  expect settled([0], 1, [[0.9], [0.9]]) == [0]
  expect settled([0], 1, [[1.0], [0.81]]) == [0]
}

test "the closest of several takes the gap, though it's only just closer than the next" {
  expect settled([0], 1, [[0.81], [0.88], [0.91], [0.9]]) == [2]
}

test "of two that are just as close, one takes the gap and keeps it" {
  expect settled([0], 1, [[0.81], [0.9], [0.9]]) == [1]
}

test "a shard that could take two gaps takes the one that it fits best, and leaves the other" {
  rough: List<List<F64>> = [[0.81, 0.0], [0.0, 0.81]]
  expect settled([0, 1], 2, rough + [[0.9, 0.95]]) == [0, 2]
  expect settled([0, 1], 2, rough + [[0.9, 0.95], [0.87, 0.0]]) == [3, 2]
}

test "a shard that has found a gap stays there, however well it would fit another" {
  expect settled([0, 1], 1, [[0.81, 0.0], [1.0, 0.81]]) == [0, 1]
}

test "neither an earlier leftover nor a shard that's been replaced takes a gap" {
  expect settled([0], 2, [[0.81], [1.0]]) == [0]
  expect settled([0, 1], 2, [[0.81, 1.0], [0.0, 0.81], [0.9, 0.0]]) == [2, 1]
}

test "a new shard that loses its gap to another may replace one elsewhere" {
  expect settled([0, 1], 1, [[0.81, 0.0], [0.95, 0.82], [0.0, 0.9]]) == [1, 2]
}

test "a shard that loses its gap takes another even from a less close one that has just got in" {
  expect settled([0, 1], 1, [[0.81, 0.0], [0.95, 0.82], [0.93, 0.0], [0.0, 0.9]]) == [1, 3]
}

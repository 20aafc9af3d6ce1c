type GapNumber = Int where 0 <= it < 5
type FewMatches = List<List<GapNumber>> where it.size <= 6

// Tries every way of placing the shards, and returns the most gaps that any of them fills.
fn most_by_brute_force(matches: [List<Int>], taken: [Int]) -> Int {
  first = matches.first() else return 0
  var most = most_by_brute_force(matches[1..], taken)
  for gap in 0..5 {
    if first.has(gap) and not taken.has(gap) {
      most = max(most, 1 + most_by_brute_force(matches[1..], taken + [gap]))
    }
  }

  most
}

fn afresh(matches: [List<Int>], gap_count: Size) -> List<Int?> {
  assign(List.filled(gap_count, none), matches)
}

expect afresh([], 2) == [none, none]
expect afresh([[], []], 0) == []

test "a shard that matches several gaps fills only its favorite" {
  expect afresh([[2, 0, 1]], 3) == [none, none, 0]
}

test "the earlier shard keeps a gap that two could fill" { expect afresh([[0], [0]], 1) == [0] }

test "a chain of shards moves over to make room for a fussy one" {
  expect afresh([[0, 1], [1, 2], [0]], 3) == [2, 0, 1]
}

test "fills as many gaps as trying every assignment does" (few: FewMatches) {
  matches = few.map(gaps => gaps.map(gap => Int(gap)))
  expect filled_count(afresh(matches, 5)) == most_by_brute_force(matches, [])
}

test "no shard moves over for one that could take an open gap" {
  expect afresh([[0, 1], [0, 1]], 2) == [0, 1]
}

test "a shard that has to move over takes an open gap before it disturbs another" {
  expect afresh([[0, 1, 2], [1, 2], [0]], 3) == [2, 1, 0]
}

// A shard leaves the mosaic only when a closer one replaces it, which comes after the search. A
// leftover from an earlier plate has gone from the bench, so the page couldn't bring it back.
test "one more shard ousts none, and moves others only if that's its one way in" (few: FewMatches) {
  matches = few.map(gaps => gaps.map(gap => Int(gap)))
  for newest, wanted in matches {
    before = afresh(matches[..newest], 5)
    after = assign(before, matches[..newest + 1])
    for shard in 0..newest { expect after.has(shard) == before.has(shard) }
    for gap in 0..5 { expect before[gap] is none or after[gap] is not none }
    if wanted.first_where(gap => before[gap] is none) is some(open) {
      expect after == before[..open] + [some(newest)] + before[open + 1..]
    } else if not after.has(newest) {
      expect after == before
    }
  }
}

test "a plate's shards oust none, and bring back no leftover" (plates: List<FewMatches>) {
  var matches = List<List<Int>>(), before = afresh([], 5)
  for plate in plates {
    earlier = matches.size
    matches.append(plate.map(gaps => gaps.map(gap => Int(gap))))
    after = assign(before, matches)
    for shard in 0..earlier { expect after.has(shard) == before.has(shard) }
    for gap in 0..5 { expect before[gap] is none or after[gap] is not none }
    before = after
  }
}

test "a new shard changes gaps for another, so that a set one needn't" {
  expect assign([0, none, none, none], [[0, 3], [1, 2], [0, 1]]) == [0, 2, 1, none]
}

test "a shard doesn't move over when its neighbor's moving is enough" {
  expect assign([0, 1, none], [[0, 1], [1, 2], [0, 1]]) == [0, 2, 1]
}

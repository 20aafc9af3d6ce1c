// The lemmas for `Fitter.add`, which say what becomes of the shards from earlier plates.
import ./assignment {
  filled_gaps, fills_the_most, is_valid, moves_only_to_fill_more, ousts_none, stays,
}

// A plate takes the assignment from `before` to `moved`, which fills the most gaps, and then to
// `after`, where some have closer shards. `earlier` has the matches from before that plate.
pub proof fn earlier_shards_settle(
  before: [Int?],
  moved: [Int?],
  after: [Int?],
  earlier: [List<Int>],
  matches: [List<Int>],
) {
  require before.size == moved.size == after.size and earlier.size <= matches.size
  require every s in 0..earlier.size { matches[s] == earlier[s] }
  require is_valid(before, earlier) and fills_the_most(before, earlier)
  require is_valid(moved, matches) and is_valid(after, matches)
  require moves_only_to_fill_more(before, moved, matches) and ousts_none(before, moved)
  require every g in 0..after.size {
    after[g] == moved[g] or (after[g] is some(shard) and shard >= earlier.size)
  }

  // A shard that's replaced hadn't moved over.
  claim every gap, filler in before {
    if filler is not none and not after.has(filler) { moved[gap] == filler }
  }

  // None that was loose has been set.
  claim every shard in 0..earlier.size {
    if moved.has(shard) { before.has(shard) }
  }

  prove every gap, filler in before {
    if filler is not none and not after.has(filler) { moved[gap] == filler }
  } by {
    no_mover_is_swapped_out(before, moved, after, matches, earlier.size, gap)
  }

  prove every shard in 0..earlier.size {
    if moved.has(shard) { before.has(shard) }
  } by {
    no_loose_shard_comes_back(before, moved, earlier, matches, shard)
  }
}

// The shards that didn't move are back in their gaps, and so is the one from this gap.
spec fn put_back(gap: Int, before: [Int?], moved: [Int?], after: [Int?]) -> [Int?] {
  require before.size >= after.size
  claim result.size == after.size
  claim every g in 0..after.size {
    result[g] == if g == gap or stays(g, before, moved) { before[g] } else { after[g] }
  }

  if after.is_empty() { return [] }
  last = after.size - 1
  put_back(gap, before, moved, after[..last])
    + [if last == gap or stays(last, before, moved) { before[last] } else { after[last] }]
}

// A shard that has moved over can't be swapped for a new one, since it could then have stayed.
proof fn no_mover_is_swapped_out(
  before: [Int?],
  moved: [Int?],
  after: [Int?],
  matches: [List<Int>],
  first_new: Int,
  gap: Int,
) {
  require before.size == moved.size == after.size and 0 <= gap < before.size
  require is_valid(before, matches) and is_valid(moved, matches) and is_valid(after, matches)
  require moves_only_to_fill_more(before, moved, matches) and ousts_none(before, moved)
  require every filler in before { filler is not some(shard) or shard < first_new }
  require every g in 0..after.size {
    after[g] == moved[g] or (after[g] is some(shard) and shard >= first_new)
  }

  require before[gap] is not none and not after.has(before[gap])
  claim moved[gap] == before[gap]

  rival = put_back(gap, before, moved, after)
  prove is_valid(rival, matches)
  prove stays(gap, before, rival)
  pigeonhole(filled_gaps(moved), g => g, filled_gaps(rival))
}

// If an earlier shard could join those that were set, they hadn't filled the most.
proof fn no_loose_shard_comes_back(
  before: [Int?],
  after: [Int?],
  earlier: [List<Int>],
  matches: [List<Int>],
  shard: Int,
) {
  require before.size == after.size and 0 <= shard < earlier.size <= matches.size
  require every s in 0..earlier.size { matches[s] == earlier[s] }
  require is_valid(before, earlier) and fills_the_most(before, earlier)
  require is_valid(after, matches) and ousts_none(before, after) and after.has(shard)
  claim before.has(shard)

  if before.has(shard) { return }
  rival = after.map(filler => if filler is some(s) and s < earlier.size { filler } else { none })
  prove is_valid(rival, earlier)
  pigeonhole(
    filled_gaps(before) + [-1],
    g => after.find(before.get(g) else some(shard)) else -1,
    filled_gaps(rival),
  )
}

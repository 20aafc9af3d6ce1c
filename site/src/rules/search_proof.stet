// Why no assignment fills more gaps than one at which search.stet can place no more shards.
import ./assignment { filled_count, filled_gaps, is_valid, stays }

pub spec fn has_tried_all(shard: Int, tried: [Bool], matches: [List<Int>]) -> Bool {
  0 <= shard < matches.size and every gap in matches[shard] { tried.get(gap) == true }
}

// The gap is filled, and its shard has nowhere left to try.
pub spec fn is_stuck(gap: Int, assignment: [Int?], tried: [Bool], matches: [List<Int>]) -> Bool {
  0 <= gap < assignment.size
    and assignment[gap] is some(shard)
    and has_tried_all(shard, tried, matches)
}

// Each gap that's held has a shard, which is still there.
pub spec fn keeps(held: [Bool], before: [Int?], after: [Int?]) -> Bool {
  held.size == before.size == after.size
    and every gap in 0..held.size { not held[gap] or stays(gap, before, after) }
}

// The gaps that count as tried are those that are held, and some that are stuck.
pub spec fn are_held_or_stuck(
  assignment: [Int?],
  held: [Bool],
  tried: [Bool],
  matches: [List<Int>],
) -> Bool {
  held.size == tried.size and every gap in 0..tried.size {
    if held[gap] { tried[gap] } else { not tried[gap] or is_stuck(gap, assignment, tried, matches) }
  }
}

// Every loose shard has tried all its gaps, and none of those can be emptied.
pub spec fn is_dead_end(
  assignment: [Int?],
  held: [Bool],
  tried: [Bool],
  matches: [List<Int>],
) -> Bool {
  (every shard in 0..matches.size {
    assignment.has(shard) or has_tried_all(shard, tried, matches)
  }) and are_held_or_stuck(assignment, held, tried, matches)
}

// Pairs a gap that a rival fills with one that's filled at a dead end. A gap that was tried is
// filled itself. For any other, the rival's shard can't be loose, so we take the gap that it's in.
spec fn partner(gap: Int, assignment: [Int?], tried: [Bool], rival: [Int?]) -> Int {
  if tried.get(gap) == true { gap } else { assignment.find(rival.get(gap) else none) else gap }
}

// No two of a rival's gaps have the same partner, so it can't fill more of them.
pub proof fn no_rival_fills_more(
  assignment: [Int?],
  held: [Bool],
  tried: [Bool],
  matches: [List<Int>],
  rival: [Int?],
) {
  require is_dead_end(assignment, held, tried, matches)
  require is_valid(rival, matches) and keeps(held, assignment, rival)
  claim filled_count(rival) <= filled_count(assignment)

  pigeonhole(
    filled_gaps(rival),
    gap => partner(gap, assignment, tried, rival),
    filled_gaps(assignment),
  )
}

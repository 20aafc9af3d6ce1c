// The rules for which shard goes in which gap. Shards and gaps are just numbers here:
// `matches[shard]` lists the gaps that a shard could fill, with its favorite first.
//
// An assignment has an item for each gap, which is the shard that fills it, if any. So a gap can't
// hold two shards.

// Every shard is in a gap that it matches, and no shard is in two gaps.
pub spec fn is_valid(assignment: [Int?], matches: [List<Int>]) -> Bool {
  every gap in 0..assignment.size {
    if assignment[gap] is some(shard) {
      0 <= shard < matches.size
        and matches[shard].has(gap)
        and every other in 0..assignment.size { other == gap or assignment[other] != shard }
    }
  }
}

pub fn filled_count(assignment: [Int?]) -> Int { assignment.count(shard => shard is not none) }

// No valid assignment fills more gaps than this one.
pub spec fn fills_the_most(assignment: [Int?], matches: [List<Int>]) -> Bool {
  every rival: List<Int?> {
    if rival.size == assignment.size and is_valid(rival, matches) {
      filled_count(rival) <= filled_count(assignment)
    }
  }
}

// Every shard that was in a gap is still in one.
pub spec fn ousts_none(before: [Int?], after: [Int?]) -> Bool {
  every shard in before { shard is none or after.has(shard) }
}

// The shard that was in this gap is still there.
pub spec fn stays(gap: Int, before: [Int?], after: [Int?]) -> Bool {
  0 <= gap < min(before.size, after.size) and before[gap] is not none and after[gap] == before[gap]
}

// The shard that was in this gap is now in another.
spec fn moves_over(gap: Int, before: [Int?], after: [Int?]) -> Bool {
  0 <= gap < before.size
    and before[gap] is not none
    and not stays(gap, before, after)
    and after.has(before[gap])
}

// Every shard that moved over had to: leaving it where it was, along with all those that didn't
// move over, would have filled fewer gaps.
pub spec fn moves_only_to_fill_more(before: [Int?], after: [Int?], matches: [List<Int>]) -> Bool {
  every rival: List<Int?> {
    if rival.size == after.size
        and is_valid(rival, matches)
        and (every gap in 0..after.size {
          before.get(gap) is not some(some(_))
            or moves_over(gap, before, after)
            or stays(gap, before, rival)
        })
        and (any gap in 0..after.size {
          moves_over(gap, before, after) and stays(gap, before, rival)
        }) {
      filled_count(rival) < filled_count(after)
    }
  }
}

// That rule doesn't let a shard move to an open gap for a new one that fits there too.
pub proof fn making_way_is_ruled_out(matches: [List<Int>]) {
  require matches.size == 2 and every gaps in matches { gaps.has(0) and gaps.has(1) }
  claim not moves_only_to_fill_more([0, none], [1, 0], matches)

  rival: List<Int?> = [0, 1]
  prove is_valid(rival, matches) and filled_count(rival) == 2
}

pub spec fn are_gaps(matches: [List<Int>], gap_count: Int) -> Bool {
  every gaps in matches {
    every gap in gaps { 0 <= gap < gap_count }
  }
}

// The proofs count an assignment's gaps by this list.
pub spec fn filled_gaps(assignment: [Int?]) -> [Int] {
  claim result.size == assignment.count(shard => shard is not none)
  claim result.all_distinct(gap => gap)
  claim every gap in result { 0 <= gap < assignment.size and assignment[gap] is not none }
  claim every gap in 0..assignment.size { assignment[gap] is none or result.has(gap) }

  if assignment.is_empty() { return [] }
  last = assignment.size - 1
  earlier = filled_gaps(assignment[..last])
  if assignment[last] is none { earlier } else { earlier + [last] }
}

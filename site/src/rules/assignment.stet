// Decides which shard goes in which gap. Shards and gaps are just numbers here: `matches[shard]`
// lists the gaps that a shard could fill, with its favorite first.
//
// An assignment has an item for each gap, which is the shard that fills it, if any. So a gap can't
// hold two shards.

// Every shard is in a gap that it matches, and no shard is in two gaps.
pub spec fn is_valid(assignment: [Int?], matches: [List<Int>]) -> Bool {
  every gap in 0..assignment.size {
    if assignment[gap] is some(shard) {
      0 <= shard < matches.size
        and matches[shard].has(gap)
        and every other in 0..assignment.size { other == gap or assignment[other] != shard }
    }
  }
}

pub fn filled_count(assignment: [Int?]) -> Int { assignment.count(shard => shard is not none) }

// No valid assignment fills more gaps than this one.
pub spec fn fills_the_most(assignment: [Int?], matches: [List<Int>]) -> Bool {
  every rival: List<Int?> {
    if rival.size == assignment.size and is_valid(rival, matches) {
      filled_count(rival) <= filled_count(assignment)
    }
  }
}

// Every shard that was in a gap is still in one.
pub spec fn ousts_none(before: [Int?], after: [Int?]) -> Bool {
  every shard in before { shard is none or after.has(shard) }
}

// The shard that was in this gap is still there.
spec fn stays(gap: Int, before: [Int?], after: [Int?]) -> Bool {
  0 <= gap < min(before.size, after.size) and before[gap] is not none and after[gap] == before[gap]
}

// The shard that was in this gap is now in another.
spec fn moves_over(gap: Int, before: [Int?], after: [Int?]) -> Bool {
  0 <= gap < before.size
    and before[gap] is not none
    and not stays(gap, before, after)
    and after.has(before[gap])
}

// Every shard that moved over had to: leaving it where it was, along with all those that didn't
// move over, would have filled fewer gaps.
pub spec fn moves_only_to_fill_more(before: [Int?], after: [Int?], matches: [List<Int>]) -> Bool {
  every rival: List<Int?> {
    if rival.size == after.size
        and is_valid(rival, matches)
        and (every gap in 0..after.size {
          before.get(gap) is not some(some(_))
            or moves_over(gap, before, after)
            or stays(gap, before, rival)
        })
        and (any gap in 0..after.size {
          moves_over(gap, before, after) and stays(gap, before, rival)
        }) {
      filled_count(rival) < filled_count(after)
    }
  }
}

// That rule doesn't let a shard move to an open gap for a new one that fits there too.
pub proof fn making_way_is_ruled_out(matches: [List<Int>]) {
  require matches.size == 2 and every gaps in matches { gaps.has(0) and gaps.has(1) }
  claim not moves_only_to_fill_more([0, none], [1, 0], matches)

  rival: List<Int?> = [0, 1]
  prove is_valid(rival, matches) and filled_count(rival) == 2
}

pub spec fn are_gaps(matches: [List<Int>], gap_count: Int) -> Bool {
  every gaps in matches {
    every gap in gaps { 0 <= gap < gap_count }
  }
}

// Adds to an assignment until it fills the most gaps. Each shard that's already set is held in its
// gap in turn, and is let go only if that has cost a gap.
pub fn assign(before: [Int?], matches: [List<Int>]) -> List<Int?> {
  proved require are_gaps(matches, before.size) and is_valid(before, matches)
  claim result.size == before.size
  claim is_valid(result, matches)
  claim fills_the_most(result, matches)
  claim moves_only_to_fill_more(before, result, matches) and ousts_none(before, result)

  var held = List.filled(before.size, false)
  var best = fill_around(held, before, matches)
  for gap, shard in before {
    invariant fills_the_most(best, matches) and keeps(held, before, best)
    invariant every g in 0..gap {
      held[g] or every rival: List<Int?> {
        if is_valid(rival, matches) and keeps(held, before, rival) and stays(g, before, rival) {
          filled_count(rival) < filled_count(best)
        }
      }
    }

    if shard is none { continue }
    held[gap] = true
    trial = fill_around(held, before, matches)
    if filled_count(trial) == filled_count(best) { best = trial } else { held[gap] = false }
  }

  best
}

// Fills as many gaps as it can without disturbing those that are held. This is Kuhn's algorithm.
// Where shards compete for a gap, the earlier one keeps it, unless it can move over and the later
// one has no open gap to take.
fn fill_around(held: [Bool], before: [Int?], matches: [List<Int>]) -> List<Int?> {
  proved require are_gaps(matches, before.size) and is_valid(before, matches)
  proved require keeps(held, before, before)
  claim is_valid(result, matches) and keeps(held, before, result) and ousts_none(before, result)
  claim every rival: List<Int?> {
    if is_valid(rival, matches) and keeps(held, before, rival) {
      filled_count(rival) <= filled_count(result)
    }
  }

  var assignment: List<Int?> = copy before
  loop {
    var tried: List<Bool> = copy held
    if not place_one_more(edit assignment, edit tried, matches) {
      prove every rival: List<Int?> {
        if is_valid(rival, matches) and keeps(held, before, rival) {
          filled_count(rival) <= filled_count(assignment)
        }
      } by {
        no_rival_fills_more(assignment, held, tried, matches, rival)
      }

      return assignment
    }
  }
}

// Finds a gap for one of the shards that have none, if there's any way to. The gaps that start out
// as tried are held.
fn place_one_more(
  edit assignment: List<Int?>,
  edit tried: List<Bool>,
  matches: [List<Int>],
) -> Bool {
  proved require are_gaps(matches, assignment.size) and is_valid(assignment, matches)
  proved require tried.size == assignment.size
  claim assignment.size == old assignment.size and tried.size == assignment.size
  claim is_valid(assignment, matches) and ousts_none(old assignment, assignment)
  claim every g in 0..tried.size { not (old tried)[g] or assignment[g] == (old assignment)[g] }
  claim result or is_dead_end(assignment, old tried, tried, matches)

  for shard in 0..matches.size {
    // A search that fails moves nothing, so a gap that was stuck for one shard is stuck for the
    // next.
    invariant are_held_or_stuck(assignment, old tried, tried, matches)

    if assignment.has(shard) { continue }
    gaps = open_first(matches[shard], assignment)
    for at, gap in gaps {
      invariant identical(assignment, old assignment)
      invariant every s in 0..shard { assignment.has(s) or has_tried_all(s, tried, matches) }
      invariant every g in gaps[..at] { tried[g] }

      if vacate(gap, edit assignment, edit tried, matches) {
        assignment[gap] = shard
        return true
      }
    }
  }

  false
}

// Empties a gap by moving its shard to another, which may have to be emptied in turn. It never
// disturbs a gap that's already been tried, so it can't go round in a circle.
fn vacate(
  gap: Int,
  edit assignment: List<Int?>,
  edit tried: List<Bool>,
  matches: [List<Int>],
) -> Bool {
  proved require are_gaps(matches, assignment.size) and is_valid(assignment, matches)
  proved require tried.size == assignment.size and 0 <= gap < assignment.size
  claim assignment.size == old assignment.size and tried.size == assignment.size
  claim is_valid(assignment, matches) and ousts_none(old assignment, assignment)
  claim tried[gap]
  claim every g in 0..tried.size {
    if (old tried)[g] { tried[g] and assignment[g] == (old assignment)[g] }
  }

  claim every shard in assignment { shard is none or (old assignment).has(shard) }
  claim if result { assignment[gap] is none and not (old tried)[gap] }
  claim if not result {
    identical(assignment, old assignment) and every g in 0..tried.size {
      if tried[g] and not (old tried)[g] { is_stuck(g, assignment, tried, matches) }
    }
  }

  if tried[gap] { return false }
  tried[gap] = true
  shard = assignment[gap] else return true
  for other in open_first(matches[shard], assignment) {
    if vacate(other, edit assignment, edit tried, matches) {
      assignment.swap(gap, other)
      return true
    }
  }

  false
}

// A shard tries the open gaps first, so that it disturbs another only when it has to.
fn open_first(gaps: [Int], assignment: [Int?]) -> List<Int> {
  claim every gap in gaps { result.has(gap) }
  claim every gap in result { gaps.has(gap) }

  gaps.sorted_by(gap => assignment[gap] is not none)
}

spec fn has_tried_all(shard: Int, tried: [Bool], matches: [List<Int>]) -> Bool {
  0 <= shard < matches.size and every gap in matches[shard] { tried.get(gap) == true }
}

// The gap is filled, and its shard has nowhere left to try.
spec fn is_stuck(gap: Int, assignment: [Int?], tried: [Bool], matches: [List<Int>]) -> Bool {
  0 <= gap < assignment.size
    and assignment[gap] is some(shard)
    and has_tried_all(shard, tried, matches)
}

// Each gap that's held has a shard, which is still there.
spec fn keeps(held: [Bool], before: [Int?], after: [Int?]) -> Bool {
  held.size == before.size == after.size
    and every gap in 0..held.size { not held[gap] or stays(gap, before, after) }
}

// The gaps that count as tried are those that are held, and some that are stuck.
spec fn are_held_or_stuck(
  assignment: [Int?],
  held: [Bool],
  tried: [Bool],
  matches: [List<Int>],
) -> Bool {
  held.size == tried.size and every gap in 0..tried.size {
    if held[gap] { tried[gap] } else { not tried[gap] or is_stuck(gap, assignment, tried, matches) }
  }
}

// Every loose shard has tried all its gaps, and none of those can be emptied.
spec fn is_dead_end(assignment: [Int?], held: [Bool], tried: [Bool], matches: [List<Int>]) -> Bool {
  (every shard in 0..matches.size {
    assignment.has(shard) or has_tried_all(shard, tried, matches)
  }) and are_held_or_stuck(assignment, held, tried, matches)
}

// Pairs a gap that a rival fills with one that's filled at a dead end. A gap that was tried is
// filled itself. For any other, the rival's shard can't be loose, so we take the gap that it's in.
spec fn partner(gap: Int, assignment: [Int?], tried: [Bool], rival: [Int?]) -> Int {
  if tried.get(gap) == true { gap } else { assignment.find(rival.get(gap) else none) else gap }
}

spec fn filled_gaps(assignment: [Int?]) -> [Int] {
  claim result.size == assignment.count(shard => shard is not none)
  claim result.all_distinct(gap => gap)
  claim every gap in result { 0 <= gap < assignment.size and assignment[gap] is not none }
  claim every gap in 0..assignment.size { assignment[gap] is none or result.has(gap) }

  if assignment.is_empty() { return [] }
  last = assignment.size - 1
  earlier = filled_gaps(assignment[..last])
  if assignment[last] is none { earlier } else { earlier + [last] }
}

// No two of a rival's gaps have the same partner, so it can't fill more of them.
proof fn no_rival_fills_more(
  assignment: [Int?],
  held: [Bool],
  tried: [Bool],
  matches: [List<Int>],
  rival: [Int?],
) {
  require is_dead_end(assignment, held, tried, matches)
  require is_valid(rival, matches) and keeps(held, assignment, rival)
  claim filled_count(rival) <= filled_count(assignment)

  pigeonhole(
    filled_gaps(rival),
    gap => partner(gap, assignment, tried, rival),
    filled_gaps(assignment),
  )
}

// The shards that didn't move are back in their gaps, and so is the one from this gap.
spec fn put_back(gap: Int, before: [Int?], moved: [Int?], after: [Int?]) -> [Int?] {
  require before.size >= after.size
  claim result.size == after.size
  claim every g in 0..after.size {
    result[g] == if g == gap or stays(g, before, moved) { before[g] } else { after[g] }
  }

  if after.is_empty() { return [] }
  last = after.size - 1
  put_back(gap, before, moved, after[..last])
    + [if last == gap or stays(last, before, moved) { before[last] } else { after[last] }]
}

// A shard that has moved over can't be swapped for a new one, since it could then have stayed.
pub proof fn no_mover_is_swapped_out(
  before: [Int?],
  moved: [Int?],
  after: [Int?],
  matches: [List<Int>],
  first_new: Int,
  gap: Int,
) {
  require before.size == moved.size == after.size and 0 <= gap < before.size
  require is_valid(before, matches) and is_valid(moved, matches) and is_valid(after, matches)
  require moves_only_to_fill_more(before, moved, matches) and ousts_none(before, moved)
  require every filler in before { filler is not some(shard) or shard < first_new }
  require every g in 0..after.size {
    after[g] == moved[g] or (after[g] is some(shard) and shard >= first_new)
  }

  require before[gap] is not none and not after.has(before[gap])
  claim moved[gap] == before[gap]

  rival = put_back(gap, before, moved, after)
  prove is_valid(rival, matches)
  prove stays(gap, before, rival)
  pigeonhole(filled_gaps(moved), g => g, filled_gaps(rival))
}

// If an earlier shard could join those that were set, they hadn't filled the most.
pub proof fn no_loose_shard_comes_back(
  before: [Int?],
  after: [Int?],
  earlier: [List<Int>],
  matches: [List<Int>],
  shard: Int,
) {
  require before.size == after.size and 0 <= shard < earlier.size <= matches.size
  require every s in 0..earlier.size { matches[s] == earlier[s] }
  require is_valid(before, earlier) and fills_the_most(before, earlier)
  require is_valid(after, matches) and ousts_none(before, after) and after.has(shard)
  claim before.has(shard)

  if before.has(shard) { return }
  rival = after.map(filler => if filler is some(s) and s < earlier.size { filler } else { none })
  prove is_valid(rival, earlier)
  pigeonhole(
    filled_gaps(before) + [-1],
    g => after.find(before.get(g) else some(shard)) else -1,
    filled_gaps(rival),
  )
}

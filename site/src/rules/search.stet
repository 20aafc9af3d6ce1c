// Finds an assignment that fills the most gaps. assignment.stet has the rules that it keeps, and
// search_proof.stet says why a search that's stuck has filled the most.
import ./assignment {
  are_gaps, filled_count, fills_the_most, is_valid, moves_only_to_fill_more, ousts_none, stays,
}
import ./search_proof {
  are_held_or_stuck, has_tried_all, is_dead_end, is_stuck, keeps, no_rival_fills_more,
}

// Adds to an assignment until it fills the most gaps. Each shard that's already set is held in its
// gap in turn, and is let go only if that has cost a gap.
pub fn assign(before: [Int?], matches: [List<Int>]) -> List<Int?> {
  proved require are_gaps(matches, before.size) and is_valid(before, matches)
  claim result.size == before.size
  claim is_valid(result, matches)
  claim fills_the_most(result, matches)
  claim moves_only_to_fill_more(before, result, matches) and ousts_none(before, result)

  var held = List.filled(before.size, false)
  var best = fill_around(held, before, matches)
  for gap, shard in before {
    invariant fills_the_most(best, matches) and keeps(held, before, best)
    invariant every g in 0..gap {
      held[g] or every rival: List<Int?> {
        if is_valid(rival, matches) and keeps(held, before, rival) and stays(g, before, rival) {
          filled_count(rival) < filled_count(best)
        }
      }
    }

    if shard is none { continue }
    held[gap] = true
    trial = fill_around(held, before, matches)
    if filled_count(trial) == filled_count(best) { best = trial } else { held[gap] = false }
  }

  best
}

// Fills as many gaps as it can without disturbing those that are held. This is Kuhn's algorithm.
// Where shards compete for a gap, the earlier one keeps it, unless it can move over and the later
// one has no open gap to take.
fn fill_around(held: [Bool], before: [Int?], matches: [List<Int>]) -> List<Int?> {
  proved require are_gaps(matches, before.size) and is_valid(before, matches)
  proved require keeps(held, before, before)
  claim is_valid(result, matches) and keeps(held, before, result) and ousts_none(before, result)
  claim every rival: List<Int?> {
    if is_valid(rival, matches) and keeps(held, before, rival) {
      filled_count(rival) <= filled_count(result)
    }
  }

  var assignment: List<Int?> = copy before
  loop {
    var tried: List<Bool> = copy held
    if not place_one_more(edit assignment, edit tried, matches) {
      prove every rival: List<Int?> {
        if is_valid(rival, matches) and keeps(held, before, rival) {
          filled_count(rival) <= filled_count(assignment)
        }
      } by {
        no_rival_fills_more(assignment, held, tried, matches, rival)
      }

      return assignment
    }
  }
}

// Finds a gap for one of the shards that have none, if there's any way to. The gaps that start out
// as tried are held.
fn place_one_more(
  edit assignment: List<Int?>,
  edit tried: List<Bool>,
  matches: [List<Int>],
) -> Bool {
  proved require are_gaps(matches, assignment.size) and is_valid(assignment, matches)
  proved require tried.size == assignment.size
  claim assignment.size == old assignment.size and tried.size == assignment.size
  claim is_valid(assignment, matches) and ousts_none(old assignment, assignment)
  claim every g in 0..tried.size { not (old tried)[g] or assignment[g] == (old assignment)[g] }
  claim result or is_dead_end(assignment, old tried, tried, matches)

  for shard in 0..matches.size {
    // A search that fails moves nothing, so a gap that was stuck for one shard is stuck for the
    // next.
    invariant are_held_or_stuck(assignment, old tried, tried, matches)

    if assignment.has(shard) { continue }
    gaps = open_first(matches[shard], assignment)
    for at, gap in gaps {
      invariant identical(assignment, old assignment)
      invariant every s in 0..shard { assignment.has(s) or has_tried_all(s, tried, matches) }
      invariant every g in gaps[..at] { tried[g] }

      if vacate(gap, edit assignment, edit tried, matches) {
        assignment[gap] = shard
        return true
      }
    }
  }

  false
}

// Empties a gap by moving its shard to another, which may have to be emptied in turn. It never
// disturbs a gap that's already been tried, so it can't go round in a circle.
fn vacate(
  gap: Int,
  edit assignment: List<Int?>,
  edit tried: List<Bool>,
  matches: [List<Int>],
) -> Bool {
  proved require are_gaps(matches, assignment.size) and is_valid(assignment, matches)
  proved require tried.size == assignment.size and 0 <= gap < assignment.size
  claim assignment.size == old assignment.size and tried.size == assignment.size
  claim is_valid(assignment, matches) and ousts_none(old assignment, assignment)
  claim tried[gap]
  claim every g in 0..tried.size {
    if (old tried)[g] { tried[g] and assignment[g] == (old assignment)[g] }
  }

  claim every shard in assignment { shard is none or (old assignment).has(shard) }
  claim if result { assignment[gap] is none and not (old tried)[gap] }
  claim if not result {
    identical(assignment, old assignment) and every g in 0..tried.size {
      if tried[g] and not (old tried)[g] { is_stuck(g, assignment, tried, matches) }
    }
  }

  if tried[gap] { return false }
  tried[gap] = true
  shard = assignment[gap] else return true
  for other in open_first(matches[shard], assignment) {
    if vacate(other, edit assignment, edit tried, matches) {
      assignment.swap(gap, other)
      return true
    }
  }

  false
}

// A shard tries the open gaps first, so that it disturbs another only when it has to.
fn open_first(gaps: [Int], assignment: [Int?]) -> List<Int> {
  claim every gap in gaps { result.has(gap) }
  claim every gap in result { gaps.has(gap) }

  gaps.sorted_by(gap => assignment[gap] is not none)
}

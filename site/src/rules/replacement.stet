// Lets a plate's spare shards take the places of rougher ones. Shards and gaps are just numbers, as
// in assignment.stet, and the plate's shards are those from `first_new` on.
import ./assignment { are_gaps, filled_count, is_valid }

// A smaller gain in overlap isn't worth the trouble.
pub const least_gain = 0.05

data Offer { shard: Int, gap: Int }

pub spec fn is_much_closer(closer: F64, rougher: F64) -> Bool {
  claim if result { closer > rougher }

  closer - rougher >= 0.05
}

// Rounding doesn't upset the order of gains.
proof fn closer_gains_more(closest: F64, closer: F64, rougher: F64) {
  about is_much_closer(closer, rougher), is_much_closer(closest, rougher)
  claim if is_much_closer(closer, rougher) and closest > closer { is_much_closer(closest, rougher) }
}

// Each gap is as it was, or its shard has given way to a new one that's five points closer.
spec fn only_gains(
  before: [Int?],
  after: [Int?],
  first_new: Int,
  overlap: fn(Int, Int) -> F64,
) -> Bool {
  after.size == before.size and every gap in 0..before.size {
    after[gap] == before[gap]
      or (before[gap] is some(rougher)
        and after[gap] is some(closer)
        and closer >= first_new
        and is_much_closer(overlap(closer, gap), overlap(rougher, gap)))
  }
}

// The gain is counted from the shard that was there first. Any that has replaced it since only has
// to be beaten, so that the closest gets the gap whichever came free sooner.
spec fn can_take(
  shard: Int,
  gap: Int,
  before: [Int?],
  after: [Int?],
  overlap: fn(Int, Int) -> F64,
) -> Bool {
  0 <= gap < min(before.size, after.size)
    and before[gap] is some(first)
    and after[gap] is some(latest)
    and is_much_closer(overlap(shard, gap), overlap(first, gap))
    and overlap(shard, gap) > overlap(latest, gap)
}

// The closest fit goes first. A new shard that loses its gap is spare again, and may take another.
// It always ends, since each step makes one gap's fit closer.
pub fn set_closer(
  before: [Int?],
  matches: [List<Int>],
  first_new: Size,
  overlap: fn(Int, Int) -> F64,
) -> List<Int?> {
  proved require are_gaps(matches, before.size) and is_valid(before, matches)
  claim is_valid(result, matches) and filled_count(result) == filled_count(before)
  claim only_gains(before, result, first_new, overlap)
  claim every shard in first_new..matches.size {
    result.has(shard) or every gap in matches[shard] {
      if result[gap] is some(set) {
        not is_much_closer(overlap(shard, gap), overlap(set, gap))
          and (result[gap] == before[gap] or not (overlap(shard, gap) > overlap(set, gap)))
      }
    }
  }

  var after: List<Int?> = copy before
  loop {
    invariant is_valid(after, matches) and filled_count(after) == filled_count(before)
    invariant only_gains(before, after, first_new, overlap)

    found = offers(before, after, matches, first_new, overlap)
    best = found.max_by(it => overlap(it.shard, it.gap)) else return after
    after[best.gap] = best.shard
  }
}

// Each spare shard, with each gap that it could take.
fn offers(
  before: [Int?],
  after: [Int?],
  matches: [List<Int>],
  first_new: Size,
  overlap: fn(Int, Int) -> F64,
) -> List<Offer> {
  proved require are_gaps(matches, before.size) and after.size == before.size
  claim every it in result {
    first_new <= it.shard < matches.size
      and not after.has(it.shard)
      and matches[it.shard].has(it.gap)
      and can_take(it.shard, it.gap, before, after, overlap)
  }

  claim if result.is_empty() {
    every shard in first_new..matches.size {
      after.has(shard)
        or every gap in matches[shard] { not can_take(shard, gap, before, after, overlap) }
    }
  }

  var found = List<Offer>()
  for shard in first_new..matches.size {
    if after.has(shard) { continue }
    for gap in matches[shard] {
      (some(first), some(latest)) = (before[gap], after[gap]) else continue
      mine = overlap(shard, gap)
      if mine - overlap(first, gap) >= least_gain and mine > overlap(latest, gap) {
        found.push(Offer { shard, gap })
      }
    }
  }

  found
}

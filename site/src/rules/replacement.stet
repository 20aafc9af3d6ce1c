// Lets a plate's spare shards take the places of rougher ones. Shards and gaps are just numbers, as
// in assignment.stet, and the plate's shards are those from `first_new` on.

// A smaller gain in overlap isn't worth the trouble.
pub const least_gain = 0.05

// The closest fit goes first. A new shard that loses its gap is spare again, and may take another.
// It always ends, since each step makes one gap's fit closer.
pub fn set_closer(
  before: [Int?],
  matches: [List<Int>],
  first_new: Size,
  overlap: fn(Int, Int) -> F64,
) -> List<Int?> {
  var after: List<Int?> = copy before
  loop {
    var offers = List<(Int, Int)>()
    for shard in first_new..matches.size {
      if after.has(shard) { continue }
      for gap in matches[shard] {
        if can_take(shard, gap, before, after, overlap) { offers.push((shard, gap)) }
      }
    }

    (closest, taken) = offers.max_by(((shard, gap)) => overlap(shard, gap)) else return after
    after[taken] = closest
  }
}

// The gain is counted from the shard that was there first. Any that has replaced it since only has
// to be beaten, so that the closest gets the gap whichever came free sooner.
fn can_take(
  shard: Int,
  gap: Int,
  before: [Int?],
  after: [Int?],
  overlap: fn(Int, Int) -> F64,
) -> Bool {
  before[gap] is some(first)
    and after[gap] is some(latest)
    and overlap(shard, gap) >= overlap(first, gap) + least_gain
    and overlap(shard, gap) > overlap(latest, gap)
}

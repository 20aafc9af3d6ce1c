// Tries shards in a mosaic's gaps.
import ./assignment { are_gaps, filled_count, fills_the_most, is_valid, moves_only_to_fill_more }
import ./fitter_proof { earlier_shards_settle }
import ./outline { Outline, Point, centroid }
import ./pattern { Glaze }
import ./plate { Shard }
import ./replacement { is_much_closer, set_closer }
import ./search { assign }
import ./silhouette { Likeness, Silhouette }
import ./vector { Vector }

// Nippers and grout can make up for the rest.
pub const least_overlap = 0.8

// Where a shape's center is put, and how far the shape is turned about it.
pub data Pose { at: Vector, turn: F64 }

pub fn Pose.placed(self, outline: [Point]) -> List<Vector> {
  center = centroid(outline)
  outline.map(corner => (corner.vector() - center).turned(@turn) + @at)
}

pub data Gap { outline: Outline, glaze: Glaze, silhouette: Silhouette, pose: Pose }

pub fn likeness(shard: Shard, gap: Gap) -> Likeness { shard.silhouette.likeness(gap.silhouette) }

pub fn fits(shard: Shard, gap: Gap) -> Bool {
  shard.glaze == gap.glaze and likeness(shard, gap).overlap >= least_overlap
}

// The pose in which a shard best covers a gap.
pub fn pose_in(shard: Shard, gap: Gap) -> Pose {
  Pose { at: gap.pose.at, turn: gap.pose.turn + likeness(shard, gap).turn }
}

// It keeps every shard that it's given, and sets none for good, so an earlier one can move over if
// that lets a later one in, or be replaced by one that fits more closely.
pub type Fitter {
  pub readonly gaps: List<Gap>,
  pub readonly shards: List<Shard>,
  matches: List<List<Int>>,
  pub readonly assignment: List<Int?>,
}
  claim @matches.size == @shards.size and @assignment.size == @gaps.size
  claim are_gaps(@matches, @gaps.size)
  // It tries every shard of every plate so far against every gap.
  claim lists_every_fit(@matches, @shards, @gaps)
  // Each shard fills at most one gap, and only one that it fits.
  claim is_valid(@assignment, @matches)
  // The fitter fills the most gaps.
  claim fills_the_most(@assignment, @matches)

pub fn Fitter.new(take gaps: List<Gap>) -> Fitter {
  claim identical(result.gaps, gaps) and result.shards.is_empty()

  Fitter { assignment: List.filled(gaps.size, none), gaps, shards: [], matches: [] }
}

pub fn Fitter.filled(self) -> Int { filled_count(@assignment) }

pub fn Fitter.is_open(self, gap: Int) -> Bool { @assignment[gap] is none }

// Tries a plate's shards. The `spec fn`s below spell out the claims that have names.
pub fn Fitter.add(edit self, shards: [Shard]) {
  claim identical(@gaps, old @gaps)

  // The fitter gets each shard once. A shard keeps its number, by which the page tells that it has
  // moved.
  claim is_permutation(@shards, old @shards + shards)
  claim every number, shard in old @shards { identical(@shards[number], shard) }

  // The count of filled gaps doesn't go down.
  claim @filled() >= old @filled()

  // A set shard moves over only if that fills more gaps.
  claim @moved_only_to_fill_more(old @assignment)

  // None of a plate's shards is left over that fits a gap five points more closely.
  claim @wastes_none(old @shards.size)

  // A shard leaves the mosaic only for a closer one.
  claim @replaced_only_by_closer(old @assignment, old @shards.size)

  // A shard that's been replaced or left over never comes back.
  claim @brought_none_back(old @assignment, old @shards.size)

  // Earlier shards win ties for a gap, so the closest fits go first.
  arrivals = shards.sorted_by(shard => -best_overlap(shard, @gaps))
  first_new = @shards.size
  @matches.append(arrivals.map(shard => gaps_for(shard, @gaps)))
  @shards.append(arrivals)
  fullest = assign(@assignment, @matches)
  @assignment = set_closer(
    fullest,
    @matches,
    first_new,
    (shard, gap) => likeness(@shards[shard], @gaps[gap]).overlap,
  )

  prove lists_every_fit(@matches, @shards, @gaps)
  proof earlier_shards_settle(old @assignment, fullest, @assignment, old @matches, @matches)
}

fn best_overlap(shard: Shard, gaps: [Gap]) -> F64 {
  gaps_for(shard, gaps).first().map(g => likeness(shard, gaps[g]).overlap) else 0.0
}

// The gaps that a shard fits, with the closest fit first.
fn gaps_for(shard: Shard, gaps: [Gap]) -> List<Int> {
  claim every g in result { 0 <= g < gaps.size }
  claim every g, gap in gaps { result.has(g) == fits(shard, gap) }

  var found = List<Int>()
  for g, gap in gaps {
    if fits(shard, gap) { found.push(g) }
  }

  found.sorted_by(g => -likeness(shard, gaps[g]).overlap)
}

// A shard's matches are just the gaps that it fits.
spec fn lists_every_fit(matches: [List<Int>], shards: [Shard], gaps: [Gap]) -> Bool {
  every s, shard in shards {
    every g, gap in gaps { matches[s].has(g) == fits(shard, gap) }
  }
}

// In the next four rules, `before` is the assignment as it was, and the plate's shards are those
// from `first_new` on.

// No shard has changed gaps, unless that filled more of them.
pub spec fn Fitter.moved_only_to_fill_more(self, before: [Int?]) -> Bool {
  moves_only_to_fill_more(before, @assignment, @matches)
}

// No new shard is left over, though it fits a gap five points more closely than the one that's
// there.
pub spec fn Fitter.wastes_none(self, first_new: Size) -> Bool {
  every spare in first_new..@shards.size {
    @assignment.has(spare) or every gap, filler in @assignment {
      if filler is some(set) and fits(@shards[spare], @gaps[gap]) {
        not is_much_closer(@overlap(spare, gap), @overlap(set, gap))
      }
    }
  }
}

// A shard has left the mosaic only for a new one that takes its own gap and is five points closer,
// and no new one that's left over is closer still.
spec fn Fitter.replaced_only_by_closer(self, before: [Int?], first_new: Size) -> Bool {
  every gap, filler in before {
    if filler is some(rougher) and not @assignment.has(rougher) {
      @assignment[gap] is some(closer)
        and closer >= first_new
        and is_much_closer(@overlap(closer, gap), @overlap(rougher, gap))
        and every spare in first_new..@shards.size {
          if fits(@shards[spare], @gaps[gap]) and @overlap(spare, gap) > @overlap(closer, gap) {
            @assignment.has(spare)
          }
        }
    }
  }
}

// No earlier shard is in the mosaic that wasn't before.
spec fn Fitter.brought_none_back(self, before: [Int?], first_new: Size) -> Bool {
  every shard in 0..first_new { before.has(shard) or not @assignment.has(shard) }
}

// Only the rules use this. `add` looks an overlap up for itself, so that one slip can't change
// both.
fn Fitter.overlap(self, shard: Int, gap: Int) -> F64 {
  likeness(@shards[shard], @gaps[gap]).overlap
}

// The type's rules from the player's side, with no mention of how matches are kept.
pub proof fn no_shard_is_misused(fitter: Fitter, gap: Size, other: Size) {
  require gap < fitter.gaps.size and other < fitter.gaps.size
  claim if fitter.assignment[gap] is some(shard) {
    fits(fitter.shards[shard], fitter.gaps[gap])
      and (other == gap or fitter.assignment[other] != shard)
  }
}

// This doesn't go through `fits`, so it can't share a mistake with it.
pub proof fn no_gap_gets_a_poor_shard(fitter: Fitter, gap: Size) {
  require gap < fitter.gaps.size
  claim if fitter.assignment[gap] is some(shard) {
    fitter.shards[shard].glaze == fitter.gaps[gap].glaze
      and likeness(fitter.shards[shard], fitter.gaps[gap]).overlap >= 0.8
  }
}

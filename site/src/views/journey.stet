// Where a shard is at each moment on its way to the mosaic, or out of it.
import math { pi }
import ../rules/fitter { Gap, Pose, pose_in }
import ../rules/plate { Shard }
import ../rules/vector { Vector, wrapped, xy }
import ../rules/wreck { Traveler }

// The shards of a broken plate drift this much farther from its middle.
const scatter = 0.13

// Each shard's journey takes this share of the whole time, and they set off one after another.
const journey_share = 0.6

// A shard reaches its gap this far into its own journey.
const arrival = 0.38

// A shard that's lifted out rises this far, in the mosaic's units.
const lift_height = 520.0

// A pose in the mosaic's units, and the size that something is drawn at there.
pub data Placement { pose: Pose, scale: F64 = 1.0 }

// The middle of the bench in the mosaic's units, and how much larger it draws things.
pub data BenchPosition { middle: Vector = Vector {}, scale: F64 = 1.0 }

// A rougher shard on its way out of a gap. The placement is for the gap's middle.
pub data Lift { key gap: Int, placement: Placement, opacity: F64 }

pub fn scattered(shard: Shard, amount: F64 = 1.0) -> Pose {
  Pose { at: shard.silhouette.center * (1.0 + scatter * amount), turn: 0.0 }
}

// How far `progress` has come from `start` to `end`, from 0 to 1 and gentle at both ends.
pub fn eased(progress: F64, start: F64, end: F64) -> F64 {
  share = ((progress - start) / (end - start)).clamp(0.0, 1.0)
  share * share * (3.0 - 2.0 * share)
}

pub fn own_progress(progress: F64, position: Int, count: Int) -> F64 {
  (progress - (1.0 - journey_share) * F64(position) / F64(count)) / journey_share
}

pub fn placement(
  traveler: Traveler,
  gaps: [Gap],
  bench: BenchPosition,
  progress: F64,
) -> Placement {
  shard = traveler.shard
  home = Placement {
    pose: Pose { at: bench.middle + scattered(shard).at * bench.scale, turn: 0.0 },
    scale: bench.scale,
  }

  going = eased(progress, 0.0, arrival)
  match traveler.errand {
    :fills(gap) | :replaces(gap) =>
      jiggled(between(home, over(shard, gaps[gap]), going), progress, 4.0)
    :moves_over(from, to) => between(over(shard, gaps[from]), over(shard, gaps[to]), going)
    :tries(gap) => {
      there_and_back = going - eased(progress, 0.66, 1.0)
      jiggled(between(home, over(shard, gaps[gap]), there_and_back), progress, 12.0)
    }
  }
}

// A rougher shard stays in its gap until the one that replaces it has arrived.
pub fn lifts(travelers: [Traveler], gaps: [Gap], progress: F64) -> List<Lift> {
  var found = List<Lift>()
  for i, traveler in travelers {
    own = own_progress(progress, i, travelers.size)
    if traveler.errand is :replaces(gap) and own > arrival {
      raised = eased(own, arrival, 0.8)
      pose = Pose { at: gaps[gap].pose.at - xy(0.0, lift_height * raised), turn: 0.0 }
      found.push(Lift {
        gap,
        placement: Placement { pose, scale: 1.0 + 0.12 * raised },
        opacity: 1.0 - eased(own, 0.6, 1.0),
      })
    }
  }

  found
}

fn over(shard: Shard, gap: Gap) -> Placement { Placement { pose: pose_in(shard, gap) } }

// A shard looks larger halfway, as if it had been lifted.
fn between(from: Placement, to: Placement, share: F64) -> Placement {
  Placement {
    pose: Pose {
      at: from.pose.at + (to.pose.at - from.pose.at) * share,
      turn: from.pose.turn + wrapped(to.pose.turn - from.pose.turn) * share,
    },
    scale: from.scale + (to.scale - from.scale) * share + 0.12 * (pi * share).sin(),
  }
}

fn jiggled(take still: Placement, progress: F64, degrees: F64) -> Placement {
  still.pose.turn += degrees * (3.0 * pi * eased(progress, 0.36, 0.68)).sin()
  still
}

// Compares two shapes, wherever they lie and however they're turned. A shape is never flipped,
// since a shard has to stay glazed side up.
import ./outline { Point, centroid }
import ./vector { Vector, polar, wrapped }

const spoke_count = 72
const spoke_degrees = 360.0 / F64(spoke_count)

type Slices = List<F64> where it.size == spoke_count

// A shape as thin slices round its center. Each number is in proportion to a slice's area.
pub type Silhouette { pub readonly center: Vector, slices: Slices }

// `overlap` is the area that two shapes share, out of the area that either covers, once the first
// has been turned by `turn`. It's an estimate, which ignores any hollow that the center can't see.
pub data Likeness { overlap: F64, turn: F64 }

pub fn Silhouette.new(outline: [Point]) -> Silhouette {
  center = centroid(outline)
  corners = outline.map(corner => corner.vector() - center)
  slices =
    List.filled_by(spoke_count, i => reach(corners, polar(1.0, F64(i) * spoke_degrees)).powi(2))
  Silhouette { center, slices }
}

// How far it is along a spoke to the farthest edge.
fn reach(corners: [Vector], spoke: Vector) -> F64 {
  var farthest = 0.0
  for i, a in corners {
    b = corners[(i + 1) % corners.size]
    if spoke.cross(a) <= 0.0 < spoke.cross(b) {
      farthest = max(farthest, a.cross(b) / (spoke.cross(b) - spoke.cross(a)))
    }
  }

  farthest
}

// Tries every turn, and returns the best.
pub fn Silhouette.likeness(self, other: Silhouette) -> Likeness {
  claim never panics

  var best = Likeness { overlap: 0.0, turn: 0.0 }
  for shift in 0..spoke_count {
    var shared = 0.0, either = 0.0
    for i in 0..spoke_count {
      (mine, theirs) = (@slices[i], other.slices[(i + shift) % spoke_count])
      shared += min(mine, theirs)
      either += max(mine, theirs)
    }

    if shared / either > best.overlap {
      best = Likeness { overlap: shared / either, turn: wrapped(F64(shift) * spoke_degrees) }
    }
  }

  best
}

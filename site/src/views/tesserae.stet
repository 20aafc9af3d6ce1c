// The small tiles that the finished part of a picture is made of.
import math { tau }
import random
import ../content/designing { Lay }
import ../rules/vector { Vector, pair, polar, xy }

const picture_size = 400.0
const tile_size = 14.0
const shade_count = 5

// This many tiles reach from one corner of the picture to the other.
const diagonal = 42

// Tiles for the whole picture, as one path for each shade. Every corner is a little out of true, as
// if it had been cut by hand.
pub fn shaded_paths(lay: Lay) -> List<Text> {
  var hand = random.new(1)
  var shades = List<Text>.filled(shade_count, "")
  for tile in tiles(lay).filter(tile => tile.any(corner => is_in_picture(corner))) {
    corners = tile.map(corner => pair(corner + (xy(hand.float(), hand.float()) - 0.5) * 1.3))
    shades[hand.below(shade_count)].add("M{corners.join("L")}Z")
  }

  shades
}

fn is_in_picture(spot: Vector) -> Bool {
  0.0 <= spot.x <= picture_size and 0.0 <= spot.y <= picture_size
}

fn tiles(lay: Lay) -> List<List<Vector>> {
  middle = xy(picture_size, picture_size) / 2.0
  match lay {
    :whole => []
    :rows(angle) => courses(spot => (spot - middle).turned(F64(angle)) + middle)
    :waves => courses(spot => xy(spot.x, spot.y + 5.0 * (spot.x * tau / 133.0).sin()))
    :rings(x, y) => rings(xy(F64(x), F64(y)))
  }
}

// Rows of tiles whose joints are staggered, with each corner moved by `bend`.
fn courses(bend: fn(Vector) -> Vector) -> List<List<Vector>> {
  square = [xy(0.0, 0.0), xy(1.0, 0.0), xy(1.0, 1.0), xy(0.0, 1.0)]
  var laid = List<List<Vector>>()
  for row in -7..diagonal - 7 {
    for column in -7..diagonal - 7 {
      start = xy(F64(column) + (F64(row) * 0.42).floor_mod(1.0), F64(row))
      laid.push(square.map(corner => bend((start + corner) * tile_size)))
    }
  }

  laid
}

fn rings(center: Vector) -> List<List<Vector>> {
  var laid = List<List<Vector>>()
  for ring in 0..diagonal {
    (inner, outer) = (F64(ring) * tile_size, F64(ring + 1) * tile_size)
    count = 4 + 6 * ring
    sweep = 360.0 / F64(count)
    for i in 0..count {
      from = F64(ring * 37) + F64(i) * sweep
      corners = [
        (inner, from),
        (outer, from),
        (outer, from + sweep / 2.0),
        (outer, from + sweep),
        (inner, from + sweep),
      ]
      laid.push(corners.map(((radius, angle)) => center + polar(radius, angle)))
    }
  }

  laid
}

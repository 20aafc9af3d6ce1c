// Checks that an outline isn't tangled, as a figure of eight or a double loop would be.
import ./outline { Outline, Point, crossing, crossings, crossings_join, turn, winding }

// Snips clockwise triangles off an outline until nothing is left. That can be done to any clockwise
// outline that doesn't touch itself, and to none that has a part turned inside out.
pub fn is_right_side_out(outline: [Point]) -> Bool {
  claim if result {
    every spot: Point { winding(outline, spot) >= 0 }
  }

  var rest: Outline = copy outline
  var corner = 1
  while rest.size > 2 {
    invariant every spot: Point { winding(outline, spot) >= winding(rest, spot) }

    corner = find_ear(rest, corner) else return false
    prove every spot: Point {
      winding(rest, spot) >= winding(rest[..corner] + rest[corner + 1..], spot)
    } by {
      snipping_adds_nothing(rest, corner, spot)
    }

    _ = rest.remove(corner)
  }

  true
}

// Starting just past the last ear keeps the triangles small, so few of them have to be tried.
fn find_ear(outline: [Point], last_ear: Int) -> Int? {
  claim if result is some(i) {
    0 < i < outline.size - 1 and turn(outline[i - 1], outline[i], outline[i + 1]) >= 0
  }

  for offset in 0..outline.size - 2 {
    i = 1 + (last_ear + offset).floor_mod(outline.size - 2)
    (a, b, c) = (outline[i - 1], outline[i], outline[i + 1])
    if turn(a, b, c) == 0 { return i }
    if turn(a, b, c) > 0 and not outline.any(other => is_in_the_way(other, a, b, c)) { return i }
  }

  none
}

fn is_in_the_way(other: Point, a: Point, b: Point, c: Point) -> Bool {
  turn(c, a, other) >= 0
    and turn(a, b, other) >= 0
    and turn(b, c, other) >= 0
    and other != a
    and other != b
    and other != c
}

proof fn triangle_is_right_side_out(a: Point, b: Point, c: Point, spot: Point) {
  require turn(a, b, c) >= 0
  claim crossing(a, b, spot) + crossing(b, c, spot) >= crossing(a, c, spot)

  // The spot cuts the triangle into three, and is the corners' average as weighted by their areas.
  spec weight_a = turn(b, c, spot)
  spec weight_b = turn(c, a, spot)
  spec weight_c = turn(a, b, spot)
  prove weight_a + weight_b + weight_c == turn(a, b, c)
    and weight_a * (a.y - spot.y) + weight_b * (b.y - spot.y) + weight_c * (c.y - spot.y) == 0
}

proof fn snipping_adds_nothing(outline: [Point], i: Int, spot: Point) {
  require 0 < i < outline.size - 1 and turn(outline[i - 1], outline[i], outline[i + 1]) >= 0
  claim winding(outline, spot) >= winding(outline[..i] + outline[i + 1..], spot)

  triangle_is_right_side_out(outline[i - 1], outline[i], outline[i + 1], spot)
  crossings_join(outline[..i + 1], outline[i + 1..], spot)
}

// Whether an outline starts at its top, goes down one side and comes back up the other.
pub fn goes_round_once(outline: [Point]) -> Bool {
  claim if result {
    every spot: Point { winding(outline, spot) <= 1 }
  }

  last = outline.last() else return false
  var is_rising = false
  for i in 1..outline.size {
    invariant every spot: Point {
      crossings(outline[..i], spot) <= if is_rising or spot.y < outline[i - 1].y { 1 } else { 0 }
    }

    if outline[i].y < outline[i - 1].y { is_rising = true }
    if outline[i].y > outline[i - 1].y and is_rising { return false }
  }

  outline[0].y <= last.y
}

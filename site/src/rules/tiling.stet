// The pieces of a plate. Code that draws cracks can propose any cut, and however wrong that code
// is, the pieces still cover the plate and never overlap.
import ./outline {
  Outline, Point, area, covers, crossings, crossings_join, crossings_reversed, winding,
}
import ./untangled { goes_round_once, is_right_side_out }

pub type Tiling { pub readonly rim: Outline, pub readonly pieces: List<Outline> }
  // Together, these three give `cover_exactly`, and they're easier to keep through a cut.
  claim every spot: Point {
    @pieces.sum(piece => winding(piece, spot)) == winding(@rim, spot)
  }
  claim every spot: Point { winding(@rim, spot) <= 1 }
  claim every piece in @pieces {
    every spot: Point { winding(piece, spot) >= 0 }
  }

// Each spot of the plate is in exactly one piece, and no piece covers any other spot.
pub spec fn cover_exactly(pieces: [Outline], rim: [Point]) -> Bool {
  every spot: Point {
    pieces.count(piece => covers(piece, spot)) == if covers(rim, spot) { 1 } else { 0 }
  }
}

pub spec fn Tiling.has_corner(self, corner: Point) -> Bool {
  any piece in @pieces { piece.has(corner) }
}

// A plate in one piece. It's none if the rim is tangled, or doesn't start at its top.
pub fn Tiling.whole(take rim: Outline) -> Tiling? {
  claim if result is some(tiling) { tiling.rim == rim and tiling.pieces == [rim] }

  if not is_right_side_out(rim) or not goes_round_once(rim) { return none }
  Tiling { pieces: [rim], rim }
}

// Cuts a piece in two, from one of its corners to a later one, by way of `between`. If that would
// leave either half tangled, it returns false and changes nothing.
pub fn Tiling.cut(edit self, index: Int, from: Int, to: Int, between: [Point]) -> Bool {
  require 0 <= index < @pieces.size and 0 <= from < to < @pieces[index].size
  claim @rim == old @rim
  claim if result { @pieces.size == old @pieces.size + 1 } else { identical(self, old self) }
  claim every corner: Point {
    if @has_corner(corner) { (old self).has_corner(corner) or between.has(corner) }
  }

  (near, far) = halves(@pieces[index], from, to, between)
  if not is_right_side_out(near) or not is_right_side_out(far) { return false }
  if area(near) == 0.0 or area(far) == 0.0 { return false }
  @pieces[index] = near
  @pieces.push(far)
  true
}

fn halves(piece: [Point], from: Int, to: Int, between: [Point]) -> (Outline, Outline) {
  require 0 <= from < to < piece.size
  claim every spot: Point {
    winding(result.0, spot) + winding(result.1, spot) == winding(piece, spot)
  } by {
    cut_cancels(piece, from, to, between, spot)
  }

  (piece[from..to + 1] + between.reversed(), piece[..from + 1] + between + piece[to..])
}

// The two halves go along the cut in opposite directions, so it adds nothing to their total.
proof fn cut_cancels(piece: [Point], from: Int, to: Int, between: [Point], spot: Point) {
  require 0 <= from < to < piece.size
  claim winding(piece[from..to + 1] + between.reversed(), spot)
      + winding(piece[..from + 1] + between + piece[to..], spot)
    == winding(piece, spot)

  crossings_reversed(between, spot)
  crossings_join(piece[from..to + 1], between.reversed(), spot)
  crossings_join(piece[..from + 1], between, spot)
  crossings_split(piece, to, spot)
  crossings_split(piece[..to + 1], from, spot)
}

proof fn crossings_split(path: [Point], at: Int, spot: Point) {
  require 0 <= at < path.size
  claim crossings(path, spot) == crossings(path[..at + 1], spot) + crossings(path[at..], spot)
}

// Windings that are never negative, and add up to 0 or 1, have that many that aren't 0.
pub proof fn pieces_cover_exactly(tiling: Tiling) {
  claim cover_exactly(tiling.pieces, tiling.rim)

  prove every spot: Point {
    tiling.pieces.count(piece => covers(piece, spot))
      == if covers(tiling.rim, spot) { 1 } else { 0 }
  } by {
    count_follows_sum(tiling.pieces, spot)
  }
}

proof fn count_follows_sum(pieces: [Outline], spot: Point) {
  require every piece in pieces { winding(piece, spot) >= 0 }

  spec total = pieces.sum(piece => winding(piece, spot))
  claim min(total, 1) <= pieces.count(piece => covers(piece, spot)) <= total

  if not pieces.is_empty() { count_follows_sum(pieces[..pieces.size - 1], spot) }
}

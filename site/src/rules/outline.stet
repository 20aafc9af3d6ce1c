// Polygons whose corners are on a grid of whole numbers, so that every question about them has an
// exact answer. A plate is about 2,000 units wide. An outline lists its corners clockwise.
import ./vector { Vector, xy }

pub type Coordinate = Int where -10_000 <= it <= 10_000
pub data Point { x: Coordinate, y: Coordinate }
pub type Outline = List<Point>

pub fn Point.vector(self) -> Vector { xy(F64(@x), F64(@y)) }

pub fn Point.near(spot: Vector) -> Point { Point { x: rounded(spot.x), y: rounded(spot.y) } }

fn rounded(number: F64) -> Coordinate {
  number.round().to_int(low: -10_000, high: 10_000) else panic("a point is off the grid")
}

// Twice a triangle's area. It's positive if the corners go clockwise, and 0 if they're in line.
pub fn turn(a: Point, b: Point, c: Point) -> Int {
  (b.x - a.x) * (c.y - a.y) - (b.y - a.y) * (c.x - a.x)
}

// This is 1 if an edge goes down past the right of the spot, and -1 if it goes up past it.
pub fn crossing(from: Point, to: Point, spot: Point) -> Int {
  if from.y <= spot.y < to.y and turn(from, to, spot) > 0 { return 1 }
  if to.y <= spot.y < from.y and turn(to, from, spot) > 0 { return -1 }
  0
}

pub spec fn crossings(path: [Point], spot: Point) -> Int {
  if path.size < 2 { return 0 }
  last = path.size - 1
  crossings(path[..last], spot) + crossing(path[last - 1], path[last], spot)
}

// How many times an outline goes clockwise round a spot.
pub spec fn winding(outline: [Point], spot: Point) -> Int {
  if outline.is_empty() { return 0 }
  crossings(outline, spot) + crossing(outline[outline.size - 1], outline[0], spot)
}

// This is the rule by which SVG fills a shape. A spot on an edge belongs to the shape on its right,
// or to the one below it if the edge is level.
pub fn covers(outline: [Point], spot: Point) -> Bool {
  claim result == (winding(outline, spot) != 0)

  last = outline.last() else return false
  var total = 0
  for i in 1..outline.size {
    invariant total == crossings(outline[..i], spot)

    total += crossing(outline[i - 1], outline[i], spot)
  }

  total + crossing(last, outline[0], spot) != 0
}

pub fn area(outline: [Point]) -> F64 {
  var doubled = 0
  for i in 2..outline.size { doubled += turn(outline[0], outline[i - 1], outline[i]) }
  F64(doubled) / 2.0
}

// The point on which the shape would balance.
pub fn centroid(outline: [Point]) -> Vector {
  var moment = Vector {}
  for i in 2..outline.size {
    (a, b, c) = (outline[0], outline[i - 1], outline[i])
    moment += (a.vector() + b.vector() + c.vector()) * F64(turn(a, b, c))
  }

  moment / (6.0 * area(outline))
}

pub proof fn crossings_join(front: [Point], back: [Point], spot: Point) {
  claim crossings(front + back, spot)
    == crossings(front, spot)
      + crossings(back, spot)
      + if front.is_empty() or back.is_empty() {
        0
      } else {
        crossing(front[front.size - 1], back[0], spot)
      }

  if not back.is_empty() { crossings_join(front, back[..back.size - 1], spot) }
}

pub proof fn crossings_reversed(path: [Point], spot: Point) {
  claim crossings(path.reversed(), spot) == -crossings(path, spot)

  if not path.is_empty() {
    last = path.size - 1
    crossings_reversed(path[..last], spot)
    crossings_join([path[last]], path[..last].reversed(), spot)
  }
}

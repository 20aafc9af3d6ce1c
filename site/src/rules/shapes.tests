// Shapes that several files' tests use.
import ./fitter { Gap }
import ./outline { Coordinate, Outline, Point, area, covers }
import ./vector { Vector }

pub fn points(pairs: [(Coordinate, Coordinate)]) -> List<Point> {
  pairs.map(((x, y)) => Point { x, y })
}

pub fn rectangle(width: Coordinate, height: Coordinate) -> Outline {
  points([(0, 0), (width, 0), (width, height), (0, height)])
}

// A gap's outline where it lies in the mosaic. This doesn't use `Pose.placed`, so it can't share a
// mistake with the code that vetted the commissions.
pub fn in_picture(gap: Gap) -> Outline {
  gap.outline.map(
    corner => Point.near(
      (corner.vector() - gap.silhouette.center).turned(gap.pose.turn) + gap.pose.at
    )
  )
}

// The area that two shapes share, out of the area that either covers. It counts square millimeters,
// so it has nothing in common with the fitter's estimate.
pub fn overlap(one: [Vector], other: [Vector]) -> F64 {
  (first, second) = (one.map(it => Point.near(it)), other.map(it => Point.near(it)))
  shared = 100.0 * F64(each_mm(first).count(spot => covers(second, spot)))
  shared / (area(first) + area(second) - shared)
}

// A spot in each square millimeter of a shape.
pub fn each_mm(outline: [Point]) -> List<Point> {
  (xs, ys) = (outline.map(it => it.x).sorted(), outline.map(it => it.y).sorted())
  var spots = List<Point>()
  for x in xs[0]..xs[xs.size - 1] by 10 {
    for y in ys[0]..ys[ys.size - 1] by 10 { spots.push(Point { x, y }) }
  }

  spots.filter(spot => covers(outline, spot))
}

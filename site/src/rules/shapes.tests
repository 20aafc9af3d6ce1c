// Shapes that several files' tests use.
import ./outline { Coordinate, Outline, Point }

pub fn points(pairs: [(Coordinate, Coordinate)]) -> List<Point> {
  pairs.map(((x, y)) => Point { x, y })
}

pub fn rectangle(width: Coordinate, height: Coordinate) -> Outline {
  points([(0, 0), (width, 0), (width, height), (0, height)])
}

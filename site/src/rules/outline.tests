import ./shapes { points }

const corner_piece = points([(0, 0), (6, 0), (6, 2), (2, 2), (2, 4), (0, 4)])

expect area(corner_piece) == 16.0
expect centroid(corner_piece) == xy(2.5, 1.5)

test "an outline covers its inside, and not the notch in it" {
  expect covers(corner_piece, Point { x: 5, y: 1 }) and covers(corner_piece, Point { x: 1, y: 3 })
  expect not covers(corner_piece, Point { x: 3, y: 3 })
  expect not covers(corner_piece, Point { x: -1, y: 1 })
}

type Small = Int where 0 <= it <= 6

// This checks the definition that the tiling's proof rests on. A spot on an edge counts as lying a
// little to the right, and a very little lower.
test "a triangle covers just the spots that are inside all three of its sides" (
  a: (Small, Small),
  b: (Small, Small),
  c: (Small, Small),
) {
  corners = [a, b, c].map(((x, y)) => Point { x, y })
  for x in -1..=7 {
    for y in -1..=7 {
      nudged = xy(F64(x) + 0.01, F64(y) + 0.0001)
      sides = [0, 1, 2].map(i => {
        (from, to) = (corners[i].vector(), corners[(i + 1) % 3].vector())
        (to - from).cross(nudged - from)
      })

      expect covers(corners, Point { x, y })
        == (sides.all(it => it > 0.0) or sides.all(it => it < 0.0))
    }
  }
}

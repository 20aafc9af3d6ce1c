import ./shapes { points }

const corner_piece = points([(0, 0), (6, 0), (6, 2), (2, 2), (2, 4), (0, 4)])

expect area(corner_piece) == 16.0
expect centroid(corner_piece) == xy(2.5, 1.5)

test "an outline covers its inside, and not the notch in it" {
  expect covers(corner_piece, Point { x: 5, y: 1 }) and covers(corner_piece, Point { x: 1, y: 3 })
  expect not covers(corner_piece, Point { x: 3, y: 3 })
  expect not covers(corner_piece, Point { x: -1, y: 1 })
}

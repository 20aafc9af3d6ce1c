import ./shapes { points, rectangle }

fn square() -> Tiling {
  Tiling.whole(rectangle(10, 10)) else panic("a square is a fine plate")
}

test "a bent cut gives two pieces that share it" {
  var tiling = square()
  expect tiling.cut(0, 0, 2, points([(3, 6), (7, 4)]))
  expect tiling.pieces == [
    points([(0, 0), (10, 0), (10, 10), (7, 4), (3, 6)]),
    points([(0, 0), (3, 6), (7, 4), (10, 10), (0, 10)]),
  ]
}

test "a cut is refused if it leaves the piece, crosses itself or cuts nothing off" {
  var tiling = square()
  expect not tiling.cut(0, 0, 2, points([(14, 5)]))
  expect not tiling.cut(0, 0, 2, points([(8, 5), (8, 2), (2, 8)]))
  expect not tiling.cut(0, 0, 1, [])
}

test "a rim that goes backward, or round twice, isn't a plate" {
  expect Tiling.whole(points([(0, 0), (0, 10), (10, 10), (10, 0)])) is none
  expect Tiling.whole(rectangle(10, 10) + rectangle(10, 10)) is none
}

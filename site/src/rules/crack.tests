import ./shapes { points }
import ./vector { xy }

const origin = Point { x: 0, y: 0 }

// How far down a crack that sets off to the right has gone after 15 steps.
fn drift(flaws: [Vector]) -> Int { course(origin, 0.0, origin, flaws, 1)[15].y }

test "a crack bends toward a flaw on either side" {
  expect drift([xy(400.0, 150.0)]) > drift([]) + 100
  expect drift([xy(400.0, -150.0)]) < drift([]) - 100
}

test "a flaw that's far away or behind a crack doesn't bend it" {
  expect drift([xy(400.0, 600.0), xy(-150.0, 100.0)]) == drift([])
}

test "a crack stops on the nearest corner of the first edge that it meets" {
  piece = points([(0, 0), (100, -50), (100, 8), (100, 50)])
  path = points([(0, 0), (40, 0), (80, 0), (120, 0), (160, 0)])
  expect stopped(path, piece) == points([(0, 0), (40, 0), (100, 8)])
}

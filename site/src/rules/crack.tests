import ./shapes { points }
import ./vector { xy }

const origin = Point { x: 0, y: 0 }

// How far down a crack that sets off to the right has gone after 15 steps.
fn drift(flaws: [Vector]) -> Int { course(origin, 0.0, origin, flaws, 1)[15].y }

test "a crack bends toward a flaw on either side" {
  expect drift([xy(400.0, 150.0)]) > drift([]) + 100
  expect drift([xy(400.0, -150.0)]) < drift([]) - 100
}

test "a flaw that's far away or behind a crack doesn't bend it" {
  expect drift([xy(400.0, 600.0), xy(-150.0, 100.0)]) == drift([])
}

test "flaws pull together, or against each other" {
  (below, also_below, above) = (xy(400.0, 300.0), xy(450.0, 300.0), xy(400.0, -300.0))
  expect drift([below, also_below]) > max(drift([below]), drift([also_below])) + 20
  expect drift([above]) + 20 < drift([above, below]) < drift([below]) - 20
}

test "a crack bends toward a flaw whichever way it's heading" (degrees: i16, seed: u32) {
  heading = F64(degrees)
  aside = polar(1.0, heading + each(90.0, -90.0))
  flaw = polar(400.0, heading) + aside * 150.0
  plain = course(origin, heading, origin, [], seed)[12]
  bent = course(origin, heading, origin, [flaw], seed)[12]
  expect (bent.vector() - plain.vector()).dot(aside) > 50.0
}

test "a crack that's aimed back at the strike still runs outward" (degrees: i16, seed: u32) {
  path = course(Point { x: 400, y: 0 }, F64(degrees), origin, [xy(200.0, 100.0)], seed)
  for step in 1..path.size {
    expect distance(path[step], origin) > distance(path[step - 1], origin)
  }
}

test "a crack stops on the nearest corner of the first edge that it meets" {
  piece = points([(0, 0), (100, -50), (100, 8), (100, 50)])
  path = points([(0, 0), (40, 0), (80, 0), (120, 0), (160, 0)])
  expect stopped(path, piece) == points([(0, 0), (40, 0), (100, 8)])
}

import ./shapes { points, rectangle }

const wedge = points([(0, 0), (900, 0), (0, 300)])

fn compare(one: [Point], other: [Point]) -> Likeness { Silhouette(one).likeness(Silhouette(other)) }

test "a shape is just like itself once it's moved and turned" {
  found = compare(wedge, points([(50, 70), (50, 970), (-250, 70)]))
  expect found.overlap.is_near(1.0, 1e-6) and found.turn == 90.0
}

test "the turn is found, however far round it is" {
  degrees = 5.0 * F64(each(0..72))
  found = compare(wedge, wedge.map(corner => Point.near(corner.vector().turned(degrees))))
  expect found.overlap > 0.99 and wrapped(found.turn - degrees) == 0.0
}

test "a shape isn't flipped to match its mirror image" {
  // The most that these can share is 95%, with their sharp corners together.
  expect compare(wedge, points([(0, 0), (0, 300), (-900, 0)])).overlap < 0.95
}

test "the overlap is the shared area out of the whole" {
  expect compare(rectangle(200, 200), rectangle(400, 400)).overlap.is_near(0.25, 1e-6)

  // These share 600 by 200, out of 200,000 in all.
  expect compare(rectangle(700, 200), rectangle(300, 600)).overlap.is_near(0.6, 0.02)
}

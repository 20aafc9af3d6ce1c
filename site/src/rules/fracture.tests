import ./crack { distance }
import ./outline { area, turn }
import ./vector { polar, xy }

// A plate with up to five flaws, struck anywhere. One strike in four is as near the rim as can be.
fn any_break(form: Form, force: Force, seed: u32) -> (Clay, Strike) {
  var rng = random.new(seed)
  flaws = List.filled_by(rng.below(6), _ => polar(900.0 * rng.float(), 360.0 * rng.float()))
  angle = 360.0 * rng.float()
  share = if rng.chance(0.25) { 1.0 } else { rng.float().sqrt() }
  spot = polar((form.radius_at(angle) - graze) * share, angle)
  (Clay { form, flaws, grain: seed }, Strike { spot, force })
}

fn do_cross(one: [Point], other: [Point]) -> Bool {
  for i in 1..one.size {
    for j in 1..other.size {
      (a, b, c, d) = (one[i - 1], one[i], other[j - 1], other[j])
      if turn(a, b, c) * turn(a, b, d) < 0 and turn(c, d, a) * turn(c, d, b) < 0 { return true }
    }
  }

  false
}

test "a strike has to be 10 mm inside the rim, whatever the plate's form" {
  (form, angle, radius) = each(
    (Form.round, 30.0, 1000.0),
    (Form.oval, 0.0, 1060.0),
    (Form.oval, -90.0, 860.0),
    (Form.octagon, -135.0, 960.0),
    (Form.cushion, 45.0, 1094.0),
  )

  clay = Clay { form, flaws: [], grain: 7 }
  expect clay.can_be_struck_at(polar(radius - 101.0, angle))
  expect not clay.can_be_struck_at(polar(radius - 99.0, angle))
}

test "a tap in the middle gives three wedges, and a smash gives many more pieces" {
  clay = Clay { form: each(Form.round, Form.oval, Form.octagon, Form.cushion), flaws: [], grain: 7 }
  wedges = clay.fracture(Strike { spot: xy(0.0, 0.0), force: :tap }).tiling.pieces
  expect wedges.size == 3 and wedges.all(wedge => wedge.has(Point { x: 0, y: 0 }))
  expect clay.fracture(Strike { spot: xy(0.0, 0.0), force: :smash }).tiling.pieces.size > 14
}

test "as many cracks leave the strike as its force promises" (form: Form, force: Force, seed: u32) {
  (clay, strike) = any_break(form, force, seed)
  expect clay.fracture(strike).cracks.count(line => line[0] == Point.near(strike.spot))
    == force.cracks
}

test "flaws that would curl the first two cracks into each other don't stop the plate breaking" {
  (clay, strike) = any_break(:oval, :whack, 8)
  expect clay.fracture(strike).tiling.pieces.size >= 6
}

test "a crack that sidles up to another finds a corner to stop on" {
  (clay, strike) = any_break(:oval, :rap, 1311)
  expect clay.fracture(strike).cracks.count(line => line[0] == Point.near(strike.spot)) == 5
}

test "the pieces' areas add up to the plate's" (form: Form, force: Force, seed: u32) {
  (clay, strike) = any_break(form, force, seed)
  pieces = clay.fracture(strike).tiling.pieces
  expect pieces.all(piece => area(piece) > 0.0)
  expect pieces.sum(piece => area(piece)) == area(form.rim())
}

test "cracks run outward, and stop at the rim or an earlier crack" (
  form: Form,
  force: Force,
  seed: u32,
) {
  (clay, strike) = any_break(form, force, seed)
  struck = Point.near(strike.spot)
  cracks = clay.fracture(strike).cracks
  edge = form.rim()
  for i, line in cracks {
    // The last step is left out, since it may go sideways or back to the nearest corner.
    for step in 1..line.size - 1 {
      expect distance(line[step], struck) > distance(line[step - 1], struck)
    }

    end = line[line.size - 1]
    expect edge.has(end) or cracks[..i].any(earlier => earlier.has(end))
    expect not cracks[..i].any(earlier => do_cross(earlier, line))
  }
}

fn steps(line: [Point]) -> List<(Point, Point)> {
  List.filled_by(line.size - 1, i => (line[i], line[i + 1]))
}

test "the pieces' edges are the rim and both sides of each crack, and nothing else" (
  form: Form,
  force: Force,
  seed: u32,
) {
  (clay, strike) = any_break(form, force, seed)
  (broken, edge) = (clay.fracture(strike), form.rim())
  sides = broken.cracks.flat_map(line => steps(line) + steps(line.reversed()))
  expected = steps(edge + [edge[0]]) + sides
  found = broken.tiling.pieces.flat_map(piece => steps(piece + [piece[0]]))
  expect found.size == expected.size and Set.of(found) == Set.of(expected)
}

// The cracks that are long enough to pass a flaw.
fn long_cracks(clay: Clay, strike: Strike, are_forks: Bool) -> List<List<Point>> {
  clay.fracture(strike).cracks
    .filter(line => line.size > 16 and (line[0] != Point.near(strike.spot)) == are_forks)
}

test "forks and cracks from the strike both bend toward a flaw, wherever it's listed among five" {
  (are_forks, position, side) = (each(false, true), each(0..5), each(90.0, -90.0))
  flawless = Clay { form: :round, flaws: [], grain: 11 }
  strike = Strike { spot: xy(-250.0, 0.0), force: :knock }
  lines = long_cracks(flawless, strike, are_forks)
  expect lines.size >= 2
  for line in lines {
    // This is too far along to move the place where a fork starts.
    ahead = (line[12].vector() - line[0].vector()).angle()
    aside = polar(1.0, ahead + side)
    flaw = line[12].vector() + aside * 150.0

    // The other four are behind the strike, where they can't pull on this crack.
    behind = strike.spot - polar(500.0, (line[1].vector() - strike.spot).angle())
    var flaws = List.filled(4, behind)
    flaws.insert(position, flaw)

    cracks = Clay { ..flawless, flaws }.fracture(strike).cracks
    bent = cracks.first_where(it => it[..2] == line[..2]) else panic("it starts as it did")
    expect (bent[12].vector() - line[12].vector()).dot(aside) > 50.0
  }
}

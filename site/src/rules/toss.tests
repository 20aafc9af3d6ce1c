import ./vector { Vector }

fn strikes_near(toss: Toss, spot: Vector) -> Bool { (toss.strike().spot - spot).length() < 5.0 }

expect [50, 99, 100, 249, 299].map(cm => Toss { height: Height(cm) }.force().cracks)
  == [3, 3, 4, 6, 7]

test "a short toss strikes the leading edge, and a long one the trailing edge" {
  expect strikes_near(Toss { reach: -60, spin: 0 }, xy(600.0, 0.0))
  expect strikes_near(Toss { reach: 25, spin: 0 }, xy(-250.0, 0.0))
}

test "a quarter turn clockwise brings the top of the plate to the front" {
  // A toss of 123 cm takes one second.
  expect strikes_near(Toss { height: 123, reach: -60, spin: 90 }, xy(0.0, -600.0))
}

test "four times the height gives twice the turn" {
  expect Toss { height: 240, spin: 50 }.turn()
    .is_near(2.0 * Toss { height: 60, spin: 50 }.turn(), 1e-9)
}

test "the strike can be spun to any side of the plate" (height: Height, spin: Spin) {
  angle = each(-180.0, -30.0, 0.0, 100.0)
  before = Toss { height, reach: each(-50, 50), spin }
  after = before.spun_toward(angle)
  expect after.height == height and after.reach == before.reach
  expect wrapped(after.strike().spot.angle() - angle).abs() < 1.0
}

import ./vector { Vector }

// A harder blow starts more cracks, and each is likelier to fork.
pub table Force | cracks: Int | fork_chance: F64 {
  tap           | 3           | 0.0
  knock         | 4           | 0.3
  rap           | 5           | 0.5
  whack         | 6           | 0.7
  smash         | 7           | 0.9
}

// The spot is measured from the middle of the plate, with its pattern upright.
pub data Strike { spot: Vector, force: Force }

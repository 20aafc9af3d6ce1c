// A plate flies flat, from left to right, and comes down on the point of a stone.
import json { Json }
import ./strike { Force, Strike }
import ./vector { wrapped, xy }

// A plate is 200 mm wide.
pub const units_per_mm = 10.0

const gravity = 981.0
pub const cm_per_force = 50

pub const lowest = 50
pub const highest = 299
pub const most_reach = 110
pub const most_spin = 360

// In centimeters above the stone.
pub type Height = Int where lowest <= it <= highest

// How far the middle of the plate carries past the stone, in millimeters.
pub type Reach = Int where -most_reach <= it <= most_reach

// In degrees a second, clockwise as seen from above.
pub type Spin = Int where -most_spin <= it <= most_spin

pub data Toss { height: Height = 220, reach: Reach = -50, spin: Spin = 0 }
pub Toss is Json

pub fn Toss.force(self) -> Force { Force.all[(@height - lowest) / cm_per_force] }

pub fn Toss.seconds(self) -> F64 { 2.0 * (2.0 * F64(@height) / gravity).sqrt() }

// How far the plate has turned when it lands. A higher arc gives the spin longer to work.
pub fn Toss.turn(self) -> F64 { F64(@spin) * @seconds() }

pub fn Toss.strike(self) -> Strike {
  stone = xy(-F64(@reach) * units_per_mm, 0.0)
  Strike { spot: stone.turned(-@turn()), force: @force() }
}

// The nearest toss to this one plus these amounts.
pub fn Toss.adjusted(self, height: F64 = 0.0, reach: F64 = 0.0, spin: F64 = 0.0) -> Toss {
  Toss {
    height: (F64(@height) + height).round().to_int_clamped(lowest, highest),
    reach: (F64(@reach) + reach).round().to_int_clamped(-most_reach, most_reach),
    spin: (F64(@spin) + spin).round().to_int_clamped(-most_spin, most_spin),
  }
}

// The same arc, with the least spin that puts the strike in this direction from the plate's middle.
pub fn Toss.spun_toward(self, angle: F64) -> Toss {
  unspun_angle = if @reach > 0 { 180.0 } else { 0.0 }
  Toss { ..self, spin: 0 }.adjusted(spin: wrapped(unspun_angle - angle) / @seconds())
}

pub proof fn higher_is_never_softer(low: Toss, high: Toss) {
  require low.height <= high.height
  claim low.force().cracks <= high.force().cracks
}

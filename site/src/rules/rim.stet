// The outlines that plates come in.
import ./outline { Outline, Point }
import ./vector { polar }

pub const plate_radius = 1000.0

// A crack can only end on a corner, so even a straight side has many.
const corner_count = 144

pub type Form = round | oval | octagon | cushion

pub fn Form.rim(self) -> Outline {
  List.filled_by(corner_count, i => {
    angle = -90.0 + 360.0 * F64(i) / F64(corner_count)
    Point.near(polar(@radius_at(angle), angle))
  })
}

pub fn Form.radius_at(self, angle: F64) -> F64 {
  unit = polar(1.0, angle)
  share = match self {
    :round => 1.0
    :oval => 1.0 / (unit.x / 1.06).hypot(unit.y / 0.86)
    :octagon => 0.96 / ((angle + 22.5).floor_mod(45.0) - 22.5).to_radians().cos()
    :cushion => 0.92 / (unit.x.powi(4) + unit.y.powi(4)).sqrt().sqrt()
  }

  plate_radius * share
}

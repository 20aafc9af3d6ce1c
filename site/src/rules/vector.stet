// A position or a direction, with y pointing down. Angles are in degrees, clockwise from the x
// axis, as they are in SVG.
pub data Vector { x: F64 = 0.0, y: F64 = 0.0 }
pub Vector is vector

pub fn xy(x: F64, y: F64) -> Vector { Vector { x, y } }

pub fn polar(length: F64, angle: F64) -> Vector {
  xy(angle.to_radians().cos(), angle.to_radians().sin()) * length
}

// The same angle, as one from -180 to 180.
pub fn wrapped(angle: F64) -> F64 { (angle + 180.0).floor_mod(360.0) - 180.0 }

// A spot as SVG's paths and transforms write it.
pub fn pair(spot: Vector) -> Text { "{spot.x.round_to(1)} {spot.y.round_to(1)}" }

pub fn Vector.length(self) -> F64 { (@x * @x + @y * @y).sqrt() }
pub fn Vector.angle(self) -> F64 { @y.atan2(@x).to_degrees() }
pub fn Vector.dot(self, other: Vector) -> F64 { @x * other.x + @y * other.y }
pub fn Vector.cross(self, other: Vector) -> F64 { @x * other.y - @y * other.x }

pub fn Vector.turned(self, angle: F64) -> Vector {
  unit = polar(1.0, angle)
  xy(@x * unit.x - @y * unit.y, @x * unit.y + @y * unit.x)
}

expect wrapped(350.0) == -10.0 and wrapped(-190.0) == 170.0
expect (xy(2.0, 1.0).turned(90.0) - xy(-1.0, 2.0)).length() < 1e-9

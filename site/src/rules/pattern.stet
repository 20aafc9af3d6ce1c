// What's painted on a plate. The page draws these daubs, and the fitter reads its colors from them.
import ./vector { Vector, polar }

pub table Glaze | color: Literal {
  white         | "#f8f3e6"
  blue          | "#2450a4"
  teal          | "#27a3a6"
  green         | "#4c9141"
  yellow        | "#f5bd2a"
  orange        | "#ec7c26"
  red           | "#c6372f"
  plum          | "#6d3572"
}

pub type Brush = oval | leaf | bar

// One stroke of a brush. It reaches `length` each way along its axis, and `width` to each side.
pub data Daub { brush: Brush, center: Vector, axis: Vector, length: F64, width: F64 }
pub data Coat { glaze: Glaze, daubs: List<Daub> }

// Later coats go over earlier ones.
pub data Pattern { ground: Glaze, coats: List<Coat> = [] }

pub fn Pattern.glaze_at(self, spot: Vector) -> Glaze {
  @coats.last_where(coat => coat.daubs.any(daub => daub.covers(spot)))?.glaze else @ground
}

fn Daub.covers(self, spot: Vector) -> Bool {
  along = @axis.dot(spot - @center) / @length
  across = @axis.cross(spot - @center) / @width
  match @brush {
    :oval => along * along + across * across <= 1.0
    :leaf => across.abs() <= 1.0 - along * along
    :bar => along.abs() <= 1.0 and across.abs() <= 1.0
  }
}

pub fn disc(glaze: Glaze, radius: F64) -> Coat { wreath(glaze, :oval, 1, 0.0, radius, radius) }

// Daubs that are spaced evenly round the plate, `distance` from its middle, and point outward.
pub fn wreath(
  glaze: Glaze,
  brush: Brush,
  count: Size,
  distance: F64,
  length: F64,
  width: F64,
  from: F64 = 0.0,
) -> Coat {
  daubs = List.filled_by(count, i => {
    axis = polar(1.0, from + 360.0 * F64(i) / F64(count))
    Daub { brush, center: axis * distance, axis, length, width }
  })

  Coat { glaze, daubs }
}

// The part of a plate that was dipped in glaze. It lies toward `angle`, from `start` outward.
pub fn dip(glaze: Glaze, angle: F64, start: F64 = 0.0) -> Coat {
  wreath(glaze, :bar, 1, start + 1200.0, 1200.0, 1200.0, from: angle)
}

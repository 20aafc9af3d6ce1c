// What a motif is described with. Its petals, leaves or feathers are all called petals here. Some
// become a commission's gaps, and the maker has already tiled the rest.
import ../../rules/outline { Point }
import ../../rules/pattern { Glaze }
import ../../rules/vector { Vector, pair, polar, xy }
import ../designing { Lay, Patch, circle, patch }
import ./palette { Palette }

// A motif comes with at least 8 large petals, or at least 12 small ones.
pub table Scale | length: F64 | width: F64 {
  large         | 124.0       | 76.0
  small         | 96.0        | 58.0
}

pub data Petal { root: Vector, heading: F64 }

// The petals are listed in matching pairs, with any odd one last, and their tiles are laid by
// `lay`.
pub data Scene { behind: List<Patch>, petals: List<Petal>, lay: Lay, in_front: List<Patch> }

pub const whole_picture = "M0 0H400V400H0Z"
pub const grass: Literal = "#7fae55"
pub const stalk: Literal = "#3f7f3a"
pub const bark: Literal = "#7b4a2a"
pub const ink: Literal = "#211915"

// `tiled` has the glaze of each petal, or none for one that's left open for a shard.
pub fn Scene.picture(self, scale: Scale, palette: Palette, tiled: [Glaze?]) -> List<Patch> {
  var patches = @behind + [patch(palette.pale, @lay, leaves(@petals, scale.length, scale.width))]
  for glaze in Glaze.all.filter(glaze => tiled.has(glaze)) {
    var hearts = List<Petal>()
    for i, it in @petals {
      if tiled[i] == glaze {
        hearts.push(Petal { ..it, root: it.along(0.13 * scale.length) })
      }
    }

    patches.push(patch(glaze.color, @lay, leaves(hearts, 0.74 * scale.length, 0.66 * scale.width)))
  }

  patches + @in_front
}

// A petal that grows from `radius` away from a center, and points straight out.
pub fn petal(x: Int, y: Int, heading: F64, radius: F64 = 0.0) -> Petal {
  Petal { root: xy(F64(x), F64(y)) + polar(radius, heading), heading }
}

// Petals that point out from a center, `step` degrees apart.
pub fn fan(x: Int, y: Int, radius: F64, from: F64, step: F64, count: Size) -> List<Petal> {
  List.filled_by(count, i => petal(x, y, from + step * F64(i), radius: radius))
}

// Each petal, and then its reflection in the picture's other half.
pub fn mirrored(petals: [Petal]) -> List<Petal> {
  petals.flat_map(it => [
    it,
    Petal { root: xy(400.0 - it.root.x, it.root.y), heading: 180.0 - it.heading },
  ])
}

pub fn Petal.along(self, distance: F64, aside: F64 = 0.0) -> Vector {
  @root + xy(distance, aside).turned(@heading)
}

// It's pointed at both ends, and widest a little past its middle.
pub fn Petal.outline(self, length: F64, width: F64) -> List<Vector> {
  steps = 16
  List.filled_by(2 * steps, i => {
    share = 1.0 - F64((i - steps).abs()) / F64(steps)
    half_width = width / 2.0 * (4.0 * share * (1.0 - share)).pow(0.85) * (0.85 + 0.3 * share)
    @along(share * length, aside: if i < steps { -half_width } else { half_width })
  })
}

pub fn leaves(petals: [Petal], length: F64, width: F64) -> Text {
  petals.map(it => polygon(it.outline(length, width))).join("")
}

pub fn polygon(corners: [Vector]) -> Text { "M{corners.map(corner => pair(corner)).join("L")}Z" }

// A border that shows all round some petals.
pub fn borders(petals: [Petal], scale: Scale) -> Text {
  leaves(
    petals.map(it => Petal { ..it, root: it.along(-20.0) }),
    scale.length + 32.0,
    scale.width + 20.0,
  )
}

// A shape that bulges out between the roots of these petals, which go clockwise round it.
pub fn scalloped(petals: [Petal], radius: Int) -> Text {
  "M{petals.map(it => pair(it.root)).join("A{radius} {radius} 0 0 1 ")}Z"
}

// A round tile at each petal's root.
pub fn beads(petals: [Petal], radius: Int) -> Text {
  petals.map(it => Point.near(it.root)).map(spot => circle(spot.x, spot.y, radius)).join("")
}

// A tapering stem that curves from `from` into a petal's root.
pub fn stem(from: Vector, to: Petal, width: F64) -> Text {
  bend = to.along(-0.5 * (to.root - from).length())
  side = polar(width / 2.0, (bend - from).angle() + 90.0)
  tip = polar(width / 4.0, to.heading + 90.0)
  end = to.along(6.0)
  "M{pair(from - side)}Q{pair(bend - side)} {pair(end - tip)}L{pair(end + tip)}Q{pair(bend + side)} {pair(from + side)}Z"
}

// Rings of sky, which pale toward a spot.
pub fn sky(palette: Palette, x: Int, y: Int, haze: Int, glow: Int) -> List<Patch> {
  [
    patch(palette.sky, :rings(x, y), whole_picture),
    patch(palette.haze, :rings(x, y), circle(x, y, haze)),
    patch(palette.glow, :rings(x, y), circle(x, y, glow)),
  ]
}

import ../designing { Lay, circle, patch }
import ./palette { Palette }
import ./scene { Scale, Scene, beads, fan, leaves, petal, whole_picture }

pub fn rosette(scale: Scale, palette: Palette) -> Scene {
  (count, radius) = if scale == :large { (8, 62.0) } else { (12, 90.0) }
  step = 360.0 / F64(count)
  between = -90.0 + step / 2.0
  lay = Lay.rings(200, 200)
  corners = [(0, 0), (400, 0), (0, 400), (400, 400)]
  Scene {
    behind: [
      patch(palette.sky, lay, whole_picture),
      patch(palette.haze, lay, corners.map(((x, y)) => circle(x, y, 66)).join("")),
      patch(palette.accent, lay, corners.map(((x, y)) => circle(x, y, 38)).join("")),
      patch(palette.glow, lay, circle(200, 200, 210)),
      patch(palette.deep, lay, circle(200, 200, 196)),
      patch(
        palette.rich,
        lay,
        leaves(fan(200, 200, 50.0, between, step, count), 122.0, 520.0 / F64(count)),
      ),
      patch(palette.accent, :whole, beads(fan(200, 200, 182.0, between, step, count), 8)),
    ],
    petals: fan(200, 200, radius, -90.0, step, count / 2)
      .flat_map(it => [it, petal(200, 200, it.heading + 180.0, radius: radius)]),
    lay,
    in_front: [
      patch(palette.accent, lay, circle(200, 200, if scale == :large { 56 } else { 84 })),
      patch(
        palette.deep,
        lay,
        leaves(fan(200, 200, 10.0, between, step, count), radius - 18.0, 20.0),
      ),
      patch(palette.glow, lay, circle(200, 200, 28)),
      patch(palette.rich, lay, circle(200, 200, 14)),
    ],
  }
}

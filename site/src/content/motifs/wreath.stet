import ../designing { Lay, circle, patch }
import ./palette { Palette }
import ./scene {
  Petal, Scale, Scene, bark, beads, fan, leaves, mirrored, petal, grass, whole_picture,
}

pub fn wreath(scale: Scale, palette: Palette) -> Scene {
  // The leaves climb each side from the bow, and lean outward.
  (count, radius, step, lean) = if scale == :large {
    (4, 100.0, 41.0, 58.0)
  } else {
    (6, 112.0, 26.5, 44.0)
  }

  climbing =
    fan(200, 200, radius, 82.0, -step, count).map(it => Petal { ..it, heading: it.heading - lean })
  lay = Lay.rings(200, 200)
  Scene {
    behind: [
      patch(palette.sky, :rows(45), whole_picture),
      patch(
        palette.accent,
        :rows(45),
        "M0 0H70L0 70ZM400 0V70L330 0ZM0 400V330L70 400ZM400 400H330L400 330Z",
      ),
      patch(palette.deep, lay, circle(200, 200, 196)),
      patch(palette.rich, lay, circle(200, 200, 140)),
      patch(bark, lay, circle(200, 200, 112)),
      patch(palette.haze, lay, circle(200, 200, 98)),
      patch(palette.glow, lay, circle(200, 200, 70)),
    ],
    petals: mirrored(climbing),
    lay,
    in_front: [
      patch(bark, :whole, "M197 152Q196 136 188 124l7-3Q204 136 204 152Z"),
      patch(grass, :whole, leaves([petal(202, 140, -24.0)], 44.0, 20.0)),
      patch(
        "#f2b52e",
        :rings(200, 230),
        "M200 146C222 146 220 178 232 196C262 236 238 274 200 274C162 274 138 236 168 196C180 178 178 146 200 146Z",
      ),
      patch(
        "#ec7c26",
        :rings(200, 230),
        "M232 196C262 236 238 274 200 274C228 258 238 228 232 196Z",
      ),
      patch("#c6372f", :whole, "M200 312L226 384L209 378L200 340L191 378L174 384Z"),
      patch("#c6372f", :whole, circle(200, 310, 11)),
    ],
  }
}

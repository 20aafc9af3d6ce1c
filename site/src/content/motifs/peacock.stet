import ../designing { Lay, circle, patch }
import ./palette { Palette }
import ./scene { Scale, Scene, beads, fan, grass, ink, leaves, mirrored, sky, stalk }

pub fn peacock(scale: Scale, palette: Palette) -> Scene {
  (pairs, radius, step) = if scale == :large { (4, 68.0, 35.0) } else { (6, 96.0, 23.5) }
  first = -90.0 + step / 2.0
  lay = Lay.rings(200, 212)
  Scene {
    behind: sky(palette, 200, 212, 252, 224) + [
      patch(stalk, :rows(-10), "M0 340Q90 316 200 344T400 336V400H0Z"),
      patch(palette.deep, lay, circle(200, 212, 196)),
      patch(palette.rich, lay, circle(200, 212, 126)),
      patch(
        palette.accent,
        :whole,
        beads(fan(200, 212, 183.0, -90.0 - step * F64(pairs - 1), step, 2 * pairs - 1), 8),
      ),
      patch(
        palette.accent,
        lay,
        leaves(mirrored(fan(200, 212, 20.0, first, step, pairs)), radius - 16.0, 18.0),
      ),
      patch(grass, :rows(-10), "M0 384Q200 326 400 384V400H0Z"),
    ],
    petals: mirrored(fan(200, 212, radius, first, step, pairs)),
    lay,
    in_front: [
      patch("#f0b030", :whole, "M184 330h7V376l11 8H170l14-8ZM209 330h7V376l14 8H198l11-8Z"),
      patch("#f0b030", :whole, "M213 176L238 186L212 192Z"),
      patch(
        "#2450a4",
        :rings(200, 212),
        "M184 184C182 160 216 160 217 182C218 196 208 204 211 222C216 250 240 266 238 300C236 328 216 342 200 342C184 342 164 328 162 300C160 266 184 252 187 224Q188 204 184 184Z",
      ),
      patch(
        "#27a3a6",
        :rings(200, 212),
        "M200 258C222 274 226 312 200 330C174 312 178 274 200 258Z",
      ),
      patch("#27a3a6", :whole, circle(186, 158, 5) + circle(197, 153, 5) + circle(208, 156, 5)),
      patch("#fffaf0", :whole, circle(204, 180, 6)),
      patch(ink, :whole, circle(205, 180, 2)),
    ],
  }
}

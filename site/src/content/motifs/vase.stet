import ../../rules/vector { xy }
import ../designing { Lay, circle, patch }
import ./palette { Palette }
import ./scene {
  Petal, Scale, Scene, bark, beads, fan, grass, mirrored, petal, stem, whole_picture,
}

pub fn vase(scale: Scale, palette: Palette) -> Scene {
  // A bloom is rooted at its heart. One large one has leaves below it, and three small ones have
  // none.
  (blooms, foliage, petals): (List<Petal>, List<Petal>, List<Petal>) = match scale {
    :large => (
      [petal(200, 180, -90.0)],
      mirrored([petal(244, 262, -2.0), petal(252, 318, 22.0)]),
      mirrored(fan(200, 180, 42.0, -45.0, 45.0, 2)) + [petal(200, 138, -90.0)],
    )
    :small => (
      [petal(200, 124, -90.0)] + mirrored([petal(274, 268, -10.0)]),
      [],
      mirrored(fan(200, 124, 20.0, -60.0, 58.0, 3) + fan(274, 268, 20.0, -52.0, 54.0, 3)),
    )
  }

  heart = if scale == :large { 40 } else { 20 }
  stems = (blooms + foliage).map(it => stem(xy(200.0, 292.0), it, 13.0))
  lay = Lay.rings(200, 196)
  Scene {
    behind: [
      patch(palette.sky, :rows(0), whole_picture),
      patch(palette.glow, lay, "M-10 400V196A210 210 0 0 1 410 196V400Z"),
      patch(palette.deep, lay, "M4 400V196A196 196 0 0 1 396 196V400Z"),
      patch(palette.rich, lay, circle(200, 196, 112)),
      patch(palette.haze, :rows(0), "M0 364H400V400H0Z"),
      patch(bark, :rows(0), "M0 392H400V400H0Z"),
      patch(grass, :whole, stems.join("")),
    ],
    petals: foliage + petals,
    lay,
    in_front: [
      patch(palette.accent, lay, beads(blooms, heart)),
      patch(bark, lay, beads(blooms, heart / 2)),
      patch(
        palette.accent,
        :rows(0),
        "M170 284H230L218 304C256 326 246 364 218 376L230 388H170L182 376C154 364 144 326 182 304Z",
      ),
      patch(palette.rich, :rows(0), "M159 330H241Q243 341 240 351H160Q157 341 159 330Z"),
    ],
  }
}

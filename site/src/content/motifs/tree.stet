import ../../rules/vector { xy }
import ../designing { Lay, circle, patch }
import ./palette { Palette }
import ./scene {
  Scale, Scene, bark, beads, fan, grass, mirrored, petal, scalloped, sky, stalk, stem,
}

pub fn tree(scale: Scale, palette: Palette) -> Scene {
  petals = mirrored(match scale {
    :large => [
      petal(222, 134, -72.0), petal(258, 162, -36.0), petal(260, 205, 1.0), petal(234, 242, 34.0),
    ]
    :small => [
      petal(220, 110, -76.0), petal(262, 122, -50.0), petal(288, 162, -24.0),
      petal(288, 208, 2.0), petal(268, 250, 28.0), petal(214, 228, -57.0),
    ]
  })

  crown = fan(200, 192, 180.0, 135.0, 30.0, 10)
  lay = Lay.rings(200, 192)
  Scene {
    behind: sky(palette, 200, 400, 392, 224) + [
      patch(stalk, :rows(-10), "M0 356Q70 330 170 366T400 346V400H0Z"),
      patch(grass, :rows(-10), "M0 388Q200 336 400 388V400H0Z"),
      patch(
        palette.deep,
        lay,
        scalloped(crown + [petal(242, 312, 0.0), petal(158, 312, 0.0), crown[0]], 72),
      ),
      patch(palette.rich, lay, circle(200, 192, 98)),
      patch(bark, :whole, petals.map(it => stem(xy(200.0, it.root.y + 46.0), it, 12.0)).join("")),
    ],
    petals,
    lay,
    in_front: [
      patch(
        bark,
        :rows(90),
        "M200 140L208 230Q210 350 250 382Q220 386 200 376Q180 386 150 382Q190 350 192 230Z",
      ),
      patch(
        palette.accent,
        :whole,
        beads(mirrored([petal(276, 380, 0.0), petal(320, 388, 0.0)]), 7),
      ),
    ],
  }
}

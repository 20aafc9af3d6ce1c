import ../designing { Lay, circle, patch }
import ./palette { Palette }
import ./scene { Scale, Scene, borders, fan, ink, leaves, mirrored, petal, sky }

pub fn firebird(scale: Scale, palette: Palette) -> Scene {
  (wing, tail, tail_root) = match scale {
    :large => (fan(212, 166, 56.0, -58.0, 39.0, 3), fan(200, 226, 46.0, 46.0, 44.0, 1), 46.0)
    :small => (fan(204, 162, 90.0, -54.0, 25.0, 4), fan(200, 226, 68.0, 32.0, 29.0, 2), 68.0)
  }

  petals = mirrored(wing + tail) + [petal(200, 226, 90.0, radius: tail_root)]
  coverts = mirrored(fan(204, 164, 12.0, -46.0, 31.0, 3))
  lay = Lay.rings(200, 168)
  Scene {
    behind: sky(palette, 200, 168, 252, 196) + [
      patch(
        palette.glow,
        :waves,
        "M0 400V366a26 26 0 0 1 44 8a20 20 0 0 1 32 26ZM400 400V366a26 26 0 0 0-44 8a20 20 0 0 0-32 26Z",
      ),
      patch(palette.deep, lay, borders(petals, scale)),
      patch(palette.rich, lay, "M200 216L272 264Q260 316 200 318Q140 316 128 264Z"),
      patch(
        palette.rich,
        lay,
        "M200 150Q236 126 262 72C320 100 330 160 310 208Q260 196 200 206Q140 196 90 208C70 160 80 100 138 72Q164 126 200 150Z",
      ),
      patch(palette.accent, lay, leaves(coverts, if scale == :large { 52.0 } else { 78.0 }, 21.0)),
    ],
    petals,
    lay,
    in_front: [
      patch("#c6372f", :whole, leaves(fan(196, 84, 8.0, -140.0, 32.0, 3), 38.0, 13.0)),
      patch("#f0b030", :whole, "M214 82Q234 82 240 98L214 99Z"),
      patch(
        "#e8622c",
        lay,
        "M180 92C178 66 218 66 219 90C219 106 210 112 212 128C240 156 236 214 200 270C164 214 160 156 188 128Q188 110 180 92Z",
      ),
      patch("#f7c234", lay, "M200 140C220 160 218 200 200 232C182 200 180 160 200 140Z"),
      patch("#fffaf0", :whole, circle(204, 88, 6)),
      patch(ink, :whole, circle(205, 88, 2)),
    ],
  }
}

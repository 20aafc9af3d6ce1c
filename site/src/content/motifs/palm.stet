import ../designing { Lay, circle, patch }
import ./palette { Palette }
import ./scene { Petal, Scale, Scene, bark, beads, borders, fan, mirrored, stalk, whole_picture }

pub fn palm(scale: Scale, palette: Palette) -> Scene {
  (petals, crowns, trunks): (List<Petal>, List<(Int, Int)>, Str) = match scale {
    :large => (
      mirrored(fan(200, 178, 54.0, -70.0, 39.0, 4)),
      [(200, 178)],
      "M190 180Q206 270 176 364H216Q232 270 210 180Z",
    )
    :small => (
      fan(122, 118, 20.0, -224.0, 52.0, 6) + fan(280, 248, 20.0, -218.0, 52.0, 6),
      [(122, 118), (280, 248)],
      "M115 124Q100 260 130 364H160Q122 260 129 124ZM273 250Q274 320 246 368H274Q292 320 287 250Z",
    )
  }

  (heart, nut) = if scale == :large { (48, 13) } else { (20, 8) }
  nuts = crowns.flat_map(((x, y)) => fan(x, y, 1.2 * F64(nut), -90.0, 120.0, 3))
  lay = Lay.rings(352, 48)
  Scene {
    behind: [
      patch(palette.sky, lay, whole_picture),
      patch(palette.haze, lay, circle(352, 48, 238)),
      patch(palette.glow, lay, circle(352, 48, 98)),
      patch(palette.accent, lay, circle(352, 48, 42)),
      patch("#2f93bd", :waves, "M0 306H400V400H0Z"),
      patch("#e6cd96", :waves, "M46 384Q100 338 200 340T354 384Z"),
      patch(
        "#1f6fa8",
        :waves,
        "M0 368Q33 386 66 374T133 378T200 378T266 378T333 374T400 366V400H0Z",
      ),
      patch("#9a6236", :rows(0), trunks),
      patch(stalk, lay, borders(petals, scale)),
    ],
    petals,
    lay,
    in_front: [
      patch(stalk, lay, crowns.map(((x, y)) => circle(x, y, heart)).join("")),
      patch(bark, :whole, beads(nuts, nut)),
    ],
  }
}

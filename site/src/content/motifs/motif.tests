import ../../rules/outline { Outline, Point, covers }
import ../../rules/pattern { Glaze }

fn outlines(of: Scene, scale: Scale) -> List<Outline> {
  of.petals.map(
    it => it.outline(scale.length, scale.width).map(corner => Point.near(corner * 10.0))
  )
}

test "a motif has petals enough for two piles' gaps, or for three with small ones" {
  motif = Motif.all[each(0..Motif.all.size)]
  expect motif.scene(:large, :noon).petals.size >= 8
  expect motif.scene(:small, :noon).petals.size >= 12
}

test "a motif's petals are inside the frame, and clear of each other" {
  scale = each(Scale.large, Scale.small)
  petals = outlines(Motif.all[each(0..Motif.all.size)].scene(scale, :noon), scale)
  for i, edge in petals {
    expect edge.all(corner => 0 < corner.x < 4000 and 0 < corner.y < 4000)
    for j, other in petals {
      expect i == j or not edge.any(corner => covers(other, corner))
    }
  }
}

test "every petal is drawn pale, and only the tiled ones get a heart of their glaze" {
  var tiled = List<Glaze?>.filled(8, none)
  for (i, glaze) in [(0, Glaze.red), (3, Glaze.plum), (4, Glaze.red)] { tiled[i] = glaze }
  picture = Motif.rosette.scene(:large, :noon).picture(:large, :noon, tiled)
  shapes = [Palette.noon.pale, Glaze.red.color, Glaze.plum.color, Glaze.teal.color].map(
    color => picture
      .filter(it => it.color == color)
      .sum(it => it.outline.bytes.count(c => c == 'M'))
  )

  expect shapes == [8, 2, 1, 0]
}

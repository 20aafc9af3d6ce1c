import ./pattern { dip, disc }
import ./shapes { points, rectangle }
import ./vector { xy }

test "a shard's glaze is the one that covers most of it" {
  expect Shard(rectangle(600, 300), Pattern {
    ground: :white,
    coats: [dip(:red, 0.0, start: 250.0)],
  }).glaze == :red

  expect Shard(rectangle(600, 300), Pattern {
    ground: :white,
    coats: [dip(:red, 0.0, start: 350.0)],
  }).glaze == :white
}

test "a splinter that falls between the samples still has its glaze" {
  splinter = points([(5, 0), (9, 9), (0, 9)])
  expect Shard(splinter, Pattern { ground: :white, coats: [disc(:teal, 50.0)] }).glaze == :teal
}

test "shards from each side of a dipped plate have that side's glaze" {
  clay = Clay { form: :round, flaws: [], grain: 3 }
  plate = Plate {
    name: "Dipped",
    clay,
    pattern: Pattern { ground: :white, coats: [dip(:blue, 0.0)] },
  }

  shards = plate.shatter(Strike { spot: xy(0.0, 0.0), force: :smash })
  right = shards.filter(shard => shard.outline.all(corner => corner.x >= 0))
  left = shards.filter(shard => shard.outline.all(corner => corner.x <= 0))
  expect right.size > 3 and right.all(shard => shard.glaze == :blue)
  expect left.size > 3 and left.all(shard => shard.glaze == :white)
}

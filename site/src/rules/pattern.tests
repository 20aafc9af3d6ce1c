import ./vector { xy }

test "the last coat on a spot is the one that shows" {
  pattern = Pattern { ground: :white, coats: [dip(:blue, 90.0, start: 100.0), disc(:red, 300.0)] }
  expect pattern.glaze_at(xy(500.0, 90.0)) == :white
  expect pattern.glaze_at(xy(500.0, 110.0)) == :blue
  expect pattern.glaze_at(xy(0.0, 290.0)) == :red
}

test "a leaf is slimmer than an oval, and an oval than a bar" {
  brush = each(Brush.leaf, Brush.oval, Brush.bar)
  pattern = Pattern { ground: :white, coats: [wreath(:green, brush, 4, 500.0, 200.0, 100.0)] }
  expect pattern.glaze_at(xy(70.0, 600.0)) == :green
  expect (pattern.glaze_at(xy(80.0, 600.0)) == :green) == (brush != :leaf)
  expect (pattern.glaze_at(xy(90.0, 600.0)) == :green) == (brush == :bar)
}

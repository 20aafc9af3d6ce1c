test "no two puzzles are saved under one name, and the five keep theirs" {
  five = Mosaic.all.map(it => Puzzle.mosaic(it).saved_name())
  expect five == ["regatta", "goldfish", "sunflower", "butterfly", "rooster"]
  expect Set.of(five + List.filled_by(999, i => Puzzle.commission(i + 1).saved_name())).size == 1004
}

expect Puzzle.mosaic(:butterfly).next(7) == Puzzle.mosaic(:rooster)
expect Puzzle.mosaic(:rooster).next(7) == Puzzle.commission(7)
expect Puzzle.commission(998).next(7) == Puzzle.commission(999)
expect Puzzle.commission(999).next(7) is none

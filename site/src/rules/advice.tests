import ../content/series { Mosaic }
import ./toss { Toss }

test "advice compares a pile's own latest toss with its own maker's" {
  var game = Game(Mosaic.goldfish.design().kit)

  // The maker tossed the first pile at 175 cm, and the second at 225.
  expect game.toss(1, Toss { height: 175, reach: 80 })
  expect for_pile(game, 0) is none and for_pile(game, 1) == Advice.harder
  expect game.toss(0, Toss { height: 225, reach: -80 })
  expect for_pile(game, 0) == Advice.softer and for_pile(game, 1) == Advice.harder
  expect game.toss(1, Toss { height: 225, reach: 15, spin: 15 })
  expect for_pile(game, 1) == Advice.elsewhere(60)
}

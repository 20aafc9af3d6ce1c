import ./fracture { Clay }
import ./kit { Want }
import ./outline { Point }
import ./pattern { Glaze, Pattern }
import ./plate { Plate }
import ./vector { xy }

const right = Toss { height: 60, reach: -30 }
const too_hard = Toss { height: 290, reach: -30 }

fn plain_pile(glaze: Glaze) -> Pile {
  clay = Clay { form: :round, flaws: [], grain: 7 }
  want = Want { spot: Point { x: -500, y: 0 }, root: xy(0.0, 0.0), heading: 0.0 }
  Pile {
    plate: Plate { name: glaze.name, clay, pattern: Pattern { ground: glaze } },
    makers_toss: right,
    wants: [want],
  }
}

fn played(tosses: [(Int, Toss)]) -> Game {
  var game = Game(Kit { piles: [plain_pile(:red), plain_pile(:blue)], smudge: 300.0 })
  for (pile, toss) in tosses { _ = game.toss(pile, toss) }
  game
}

test "finishing with one plate from each pile earns three stars, and with a spare, two" {
  expect played([(0, right), (1, right)]).stars() == 3
  expect played([(0, too_hard), (0, right), (1, right)]).stars() == 2
}

test "the game ends when the plates run out, with a star for half the gaps" {
  half = played([(0, too_hard), (0, right), (1, too_hard), (1, too_hard)])
  expect half.is_over() and half.stars() == 1
  expect played([(0, too_hard), (0, too_hard), (1, too_hard), (1, too_hard)]).stars() == 0
  expect not played([(0, too_hard), (0, right), (1, too_hard)]).is_over()
}

test "no plate is lost to a miss, an empty pile or a finished mosaic" {
  expect played([(0, Toss { reach: 95 })]).plates_left() == 4
  expect played([(0, too_hard), (0, too_hard), (0, right)]).plates_left() == 2
  expect played([(0, right), (1, right), (1, right)]).plates_left() == 2
}

test "the next plate comes from a pile that's still needed, if there is one" {
  expect played([(1, too_hard)]).next_pile(1) == 1
  expect played([(1, right)]).next_pile(1) == 0
  expect played([(1, right), (0, too_hard), (0, too_hard)]).next_pile(0) == 1
}

test "chalk stops short of the maker's strike, and goes once its gap is filled" {
  [mark] = played([]).chalk_on(0) else panic("there's one gap for each pile")
  nearest = mark.dots.map(dot => (dot.vector() - xy(300.0, 0.0)).length()).min() else 0.0
  expect 300.0 <= nearest < 345.0
  expect played([(0, right)]).chalk_on(0).is_empty()
}

test "a game's tosses bring it back just as it was, even once it's over" (
  steps: List<(Bool, Bool)>,
) {
  game = played(
    steps.map(
      ((is_blue, is_right)) => (
        if is_blue { 1 } else { 0 },
        if is_right { right } else { too_hard },
      )
    )
  )
  expect Game.replayed(Kit { piles: game.piles, smudge: 300.0 }, game.broken) == game
}

import ./fracture { Clay }
import ./kit { Kit, Pile, Want }
import ./outline { area }
import ./pattern { Pattern }
import ./plate { Plate }
import ./toss { Reach, Spin }
import ./vector { polar, xy }

// Its three wedges are much alike, so their shards often compete.
fn three_wedges() -> Game {
  clay = Clay { form: :round, flaws: [], grain: 7 }
  wants = clay.headings(:tap).map(crack => Want {
    spot: Point.near(polar(500.0, crack + 50.0)),
    root: xy(0.0, 0.0),
    heading: crack,
  })

  plate = Plate { name: "Plain", clay, pattern: Pattern { ground: :red } }
  Game(Kit {
    piles: [Pile { plate, makers_toss: Toss { height: 60, reach: 8 }, wants }],
    smudge: 0.0,
  })
}

fn tapped(game: Game, spin: Spin, reach: Reach = 30) -> Wreck? {
  Wreck.of_toss(game, 0, Toss { height: 60, reach, spin })
}

test "the errands turn the old assignment into the new one" {
  var moves = 0
  for spin in -300..300 by 50 {
    before = (tapped(three_wedges(), spin) else panic("that toss hits the stone")).after
    for (next_spin, reach) in [(-300, 30), (-150, 30), (0, 30), (150, 30), (-300, 50), (-150, 70)] {
      wreck = tapped(before, next_spin, reach: reach) else continue
      var assignment = copy before.fitter.assignment
      for traveler in wreck.travelers {
        if traveler.errand is :fills(gap) | :replaces(gap) | :moves_over(_, gap) {
          assignment[gap] = traveler.number
        }

        if traveler.errand is :tries(gap) { expect before.fitter.is_open(gap) }
      }

      expect assignment == wreck.after.fitter.assignment and wreck.fresh().size == 3
      moves += wreck.travelers.size - 3
    }
  }

  expect moves > 0
}

test "a shard that doesn't fit tries the gap that's most like it" {
  wreck = Wreck.of_toss(three_wedges(), 0, Toss { height: 290, reach: 0 }) else panic("it hits")
  gaps = wreck.after.fitter.gaps
  smallest = [0, 1, 2].min_by(gap => area(gaps[gap].outline)) else panic("there are three")
  splinter = wreck.travelers.min_by(it => area(it.shard.outline)) else panic("there are many")
  expect splinter.errand == :tries(smallest)
}

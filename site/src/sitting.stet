// One game as the page has it, from when it's taken up until the player leaves it or starts again.
import ./content/puzzle { Puzzle }
import ./rules/game { Game }
import ./rules/toss { Toss }
import ./rules/wreck { Wreck }

pub table Phase | is_moving: Bool {
  aiming        | false
  flying        | true
  // The plate has missed the stone, and is falling into the straw.
  dropping      | true
  cracking      | true
  parting       | true
  fitting       | true
  // The shards that weren't used are lying on the bench.
  settled       | false
}

pub data Sitting {
  puzzle: Puzzle,
  game: Game,
  // The pile that the plate in hand is from, and how that plate is aimed.
  pile: Int,
  toss: Toss,
  phase: Phase,
  // The plate that has just broken. `game` only catches up once its shards have settled, so that
  // nothing on the page gives the result away.
  wreck: Wreck?,
  // Whether the game is still just as it was taken up, with no plate broken since.
  is_as_resumed: Bool,
  // Whether the player had been shown how by the time that the last plate broke. A game that's over
  // stays as it ended, even if another tab is shown how afterward.
  is_helped: Bool,
}

// How every game opens, whether it's new, half done or over.
pub fn Sitting.new(puzzle: Puzzle, take game: Game, is_helped: Bool) -> Sitting {
  Sitting {
    puzzle,
    pile: pile_to_resume(game),
    toss: game.broken.last()?.toss else Toss {},
    phase: if game.is_over() { :settled } else { :aiming },
    wreck: final_wreck(puzzle, game),
    is_as_resumed: true,
    is_helped,
    game,
  }
}

fn pile_to_resume(resumed: Game) -> Int {
  last = resumed.broken.last()?.pile else 0
  if resumed.is_over() { return last }
  resumed.next_pile(last) else panic("a game that isn't over has a plate left")
}

// A game that's over still has its last plate's leftovers on the bench.
fn final_wreck(of: Puzzle, resumed: Game) -> Wreck? {
  if not resumed.is_over() { return none }
  last = try resumed.broken.last()
  before = Game.replayed(of.design().kit, resumed.broken[..resumed.broken.size - 1])
    else panic("these tosses have just been replayed")
  Wreck.of_toss(before, last.pile, last.toss)
}

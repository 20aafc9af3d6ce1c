// What the browser keeps of each puzzle: the most stars that it has earned, its latest game, and
// whether the player has been shown how. It also keeps which commission was last on view.
import json { Json }
import storage
import ./content/commissions/order { Number }
import ./content/puzzle { Puzzle }
import ./content/series { Mosaic }
import ./rules/best { award, stars_of }
import ./rules/game { Breakage, Game, Stars }

data BestStars { stars: Map<Text, Stars> = Map() }
BestStars is Json

// The same toss always breaks a plate the same way, so a game's tosses are enough to bring it back.
// Each puzzle's latest game is here, even if it's over.
data SavedGames { broken: Map<Text, List<Breakage>> = Map() }
SavedGames is Json

// These are apart, so that a game that can't be read doesn't cost any stars. Players' browsers
// already hold these keys, so the first two keep older names that no longer describe them.
live best_stars = storage.slot("record", BestStars {})
live games = storage.slot("under_way", SavedGames {})
live commission_slot = storage.slot<Number>("last_commission", 1)
live shown_how = storage.slot("shown_how", List<Number>())

// The commission that was last on view, in any tab.
pub live last_commission = @commission_slot.value

pub fn best(puzzle: Puzzle) -> Stars { stars_of(@best_stars.value.stars, puzzle.saved_name()) }

// A finished mosaic has at least two stars.
pub fn first_unfinished() -> Puzzle {
  Mosaic.all.map(mosaic => Puzzle.mosaic(mosaic)).first_where(puzzle => best(puzzle) < 2)
    else Puzzle.commission(@last_commission)
}

// The puzzle's game as it was left, or else a new one.
pub fn resume(puzzle: Puzzle) -> Game {
  kit = puzzle.design().kit
  broken = @games.value.broken.get(puzzle.saved_name()) else []
  Game.replayed(kit, broken) else Game(kit)
}

// This replaces the puzzle's saved game, even a longer one from another tab.
pub fn note(puzzle: Puzzle, game: Game) {
  // Another tab may have been shown how, and this one not have heard yet.
  @shown_how.read_again()
  name = puzzle.saved_name()
  if game.is_over() {
    stars = game.stars_earned(was_shown_how(puzzle))
    @best_stars.change(it => award(edit it.stars, name, stars))
  }

  @games.change(it => it.broken[name] = game.broken)
}

pub fn forget_game(puzzle: Puzzle) {
  @games.change(it => _ = it.broken.swap_remove(puzzle.saved_name()))
}

pub fn was_shown_how(puzzle: Puzzle) -> Bool {
  puzzle is :commission(number) and @shown_how.value.has(number)
}

pub fn note_shown_how(number: Number) {
  @shown_how.change(it => if not it.has(number) { it.push(number) })
}

pub fn note_on_view(puzzle: Puzzle) {
  if puzzle is :commission(number) { @commission_slot.set(number) }
}

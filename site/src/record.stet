// What the browser keeps: the most stars that each mosaic has earned, and its latest game.
import json { Json }
import storage
import ./content/series { Mosaic }
import ./rules/game { Breakage, Game, Stars }

data Record { stars: Map<Text, Stars> = Map() }
Record is Json

// The same toss always breaks a plate the same way, so a game's tosses are enough to bring it back.
// Games that are over are here too. The name stays, since it's the one that they're saved under.
data UnderWay { broken: Map<Text, List<Breakage>> = Map() }
UnderWay is Json

// These are apart, so that a game that can't be read doesn't cost any stars.
live saved = storage.slot("record", Record {})
live under_way = storage.slot("under_way", UnderWay {})

pub fn best(mosaic: Mosaic) -> Stars { @saved.value.stars.get(mosaic.name) else 0 }

// A finished mosaic has at least two stars.
pub fn first_unfinished() -> Mosaic? { Mosaic.all.first_where(mosaic => best(mosaic) < 2) }

// The mosaic's game as it was left, or else a new one.
pub fn resume(mosaic: Mosaic) -> Game {
  commission = mosaic.design().commission
  Game.replayed(commission, @under_way.value.broken.get(mosaic.name) else []) else Game(commission)
}

// This replaces the mosaic's saved game, even a longer one from another tab.
pub fn note(mosaic: Mosaic, game: Game) {
  if game.is_over() {
    stars = game.stars()
    @saved.change(it => it.stars[mosaic.name] = max(stars, it.stars.get(mosaic.name) else 0))
  }

  @under_way.change(it => it.broken[mosaic.name] = game.broken)
}

pub fn forget_game(mosaic: Mosaic) {
  @under_way.change(it => _ = it.broken.swap_remove(mosaic.name))
}

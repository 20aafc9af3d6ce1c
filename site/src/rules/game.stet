// One attempt at one mosaic.
import json { Json }
import ./fitter { Fitter }
import ./kit { Chalk, Kit, Pile }
import ./toss { Toss }

pub type Stars = Int where 0 <= it <= 3

pub data Breakage { pile: Int, toss: Toss }
pub Breakage is Json

pub type Game {
  pub readonly piles: List<Pile>,
  pub readonly chalk: List<Chalk>,
  pub readonly fitter: Fitter,
  pub readonly broken: List<Breakage>,
}
  // Nobody breaks more plates than there are.
  claim every index, pile in @piles { @broken.count(it => it.pile == index) <= pile.count }

pub fn Game.new(kit: Kit) -> Game {
  claim identical(result.piles, kit.piles)
  claim result.broken.is_empty() and result.fitter.shards.is_empty()

  (gaps, chalk) = kit.traced()
  Game { piles: kit.piles, chalk, fitter: Fitter(gaps), broken: [] }
}

// The game that these tosses left. They may have been saved by another version of the page, so it's
// none if one of them can't be made.
pub fn Game.replayed(kit: Kit, broken: [Breakage]) -> Game? {
  claim if result is some(game) { game.broken == broken }

  var game = Game(kit)
  for next in broken {
    if not (0 <= next.pile < game.piles.size and game.toss(next.pile, next.toss)) { return none }
  }

  game
}

pub fn Game.left_in(self, pile: Int) -> Int {
  @piles[pile].count - @broken.count(it => it.pile == pile)
}

pub fn Game.plates_left(self) -> Int { @piles.sum(pile => Int(pile.count)) - @broken.size }
pub fn Game.is_complete(self) -> Bool { @fitter.filled() == @fitter.gaps.size }
pub fn Game.is_over(self) -> Bool { @is_complete() or @plates_left() == 0 }

// The chalk for the gaps that are still open.
pub fn Game.chalk_on(self, pile: Int) -> List<Chalk> {
  @chalk.filter(mark => mark.pile == pile and @fitter.is_open(mark.gap))
}

pub fn Game.would_break(self, pile: Int, toss: Toss) -> Bool {
  not @is_complete()
    and @left_in(pile) > 0
    and @piles[pile].plate.clay.can_be_struck_at(toss.strike().spot)
}

// Returns whether the plate broke. One that misses the stone goes back on its pile.
pub fn Game.toss(edit self, pile: Int, toss: Toss) -> Bool {
  require 0 <= pile < @piles.size

  // A plate that's there to toss, and hits the stone, breaks unless the mosaic is finished.
  claim result
    == (old @fitter.assignment.has(none)
      and old @broken.count(it => it.pile == pile) < @piles[pile].count
      and @piles[pile].plate.clay.can_be_struck_at(toss.strike().spot))
  claim identical(@piles, old @piles) and identical(@fitter.gaps, old @fitter.gaps)
  claim if result { @broken == old @broken + [Breakage { pile, toss }] }
  claim if not result { identical(self, old self) }
  claim if result { @left_in(pile) == old @left_in(pile) - 1 }
  claim @fitter.filled() >= old @fitter.filled()
  claim @fitter.wastes_none(old @fitter.shards.size)
  claim @fitter.moved_only_to_fill_more(old @fitter.assignment)

  // The fitter gets each of the plate's shards, and gets it only once.
  claim if result {
    is_permutation(@fitter.shards, old @fitter.shards + @piles[pile].plate.shatter(toss.strike()))
  }

  claim every number, shard in old @fitter.shards { identical(@fitter.shards[number], shard) }

  if not @would_break(pile, toss) { return false }
  @fitter.add(@piles[pile].plate.shatter(toss.strike()))
  @broken.push(Breakage { pile, toss })
  true
}

// The pile to offer next. One with chalk on it comes first, and then the one that's in hand.
pub fn Game.next_pile(self, current: Int) -> Int? {
  stocked = List.filled_by(@piles.size, pile => Int(pile)).filter(pile => @left_in(pile) > 0)
  stocked.min_by(pile => (@chalk_on(pile).is_empty(), pile != current))
}

pub fn Game.stars(self) -> Stars {
  spec open = @fitter.assignment.count(shard => shard is none)
  claim (result >= 1) == (2 * open <= @fitter.gaps.size)
  claim (result >= 2) == (open == 0)
  claim (result == 3) == (open == 0 and @broken.size <= @piles.size)

  if @is_complete() {
    return if @broken.size <= @piles.size { 3 } else { 2 }
  }

  if 2 * @fitter.filled() >= @fitter.gaps.size { 1 } else { 0 }
}

// Being shown the maker's tosses costs the third star, and no other.
pub fn Game.stars_earned(self, is_helped: Bool) -> Stars {
  claim (result == 3) == (@stars() == 3 and not is_helped)
  claim (result >= 2) == (@stars() >= 2) and (result >= 1) == (@stars() >= 1)

  if is_helped { min(@stars(), 2) } else { @stars() }
}

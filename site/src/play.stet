// The page's state, and everything that the player can do to it.
import ./content/regatta
import ./rules/game { Game }
import ./rules/toss { Toss }

pub var game = Game(regatta.mosaic.commission)
pub var pile = 0
pub var toss = Toss {}

// While a broken plate lies on the bench, this is the number of its first shard.
pub var wreck: Int? = none

pub live plate = @game.piles[@pile].plate
pub live will_break = @game.would_break(@pile, @toss)

// Taking aim also clears the last plate away.
pub fn aim(next: Toss) {
  if @game.is_over() { return }
  if @wreck is not none { take_next_plate() }
  @toss = next
}

pub fn take_plate(from: Int) {
  if @game.is_over() or @game.left_in(from) == 0 { return }
  @pile = from
  @wreck = none
}

pub fn take_next_plate() { take_plate(@game.next_pile(@pile) else return) }

pub fn let_fly() {
  first_shard = @game.fitter.shards.size
  if @game.toss(@pile, @toss) { @wreck = first_shard }
}

pub fn start_over() {
  @game = Game(regatta.mosaic.commission)
  @pile = 0
  @toss = Toss {}
  @wreck = none
}

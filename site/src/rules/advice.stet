// How the last toss from a pile differed from the maker's.
import ./game { Game }
import ./strike { Strike }
import ./toss { units_per_mm }

// A miss by no distance would give the player nothing to change.
pub type Millimeters = Int where it >= 1

// `nearly` is for a distance that rounds to 0.
pub type Advice = harder | softer | nearly | elsewhere(mm: Millimeters)

pub fn last_strike(game: Game, pile: Int) -> Strike? {
  game.broken.last_where(it => it.pile == pile).map(it => it.toss.strike())
}

// There's none for a pile that's untouched, or has given all that was wanted from it.
pub fn for_pile(game: Game, pile: Int) -> Advice? {
  if game.chalk_on(pile).is_empty() { return none }
  (made, wanted) = (try last_strike(game, pile), game.piles[pile].makers_toss.strike())
  if made.force.cracks < wanted.force.cracks { return Advice.harder }
  if made.force.cracks > wanted.force.cracks { return Advice.softer }
  mm = try ((made.spot - wanted.spot).length() / units_per_mm).round().to_int()
  if mm >= 1 { Advice.elsewhere(mm) } else { Advice.nearly }
}

// The story of one broken plate, for the page to play out.
import ./fitter { likeness }
import ./game { Game }
import ./outline { Point }
import ./plate { Shard }
import ./toss { Toss }

// `tries` is a shard that's held up to the gap most like it, and then put back.
pub type Errand = fills(gap: Int) | tries(gap: Int) | moves_over(from: Int, to: Int)
pub data Traveler { key number: Int, shard: Shard, errand: Errand }

pub data Wreck { after: Game, cracks: List<List<Point>>, travelers: List<Traveler> }

// Returns none if the toss wouldn't break a plate.
pub fn Wreck.of_toss(before: Game, pile: Int, toss: Toss) -> Wreck? {
  var after = copy before
  if not after.toss(pile, toss) { return none }
  var travelers = List<Traveler>()
  for number, shard in after.fitter.shards {
    if errand_of(number, before, after) is some(errand) {
      travelers.push(Traveler { number, shard, errand })
    }
  }

  Wreck { cracks: before.piles[pile].plate.clay.fracture(toss.strike()).cracks, travelers, after }
}

fn errand_of(number: Int, before: Game, after: Game) -> Errand? {
  match (before.fitter.assignment.find(number), after.fitter.assignment.find(number)) {
    (some(from), some(to)) if from != to => Errand.moves_over(from, to)
    (none, some(gap)) => Errand.fills(gap)
    (none, none) if number >= before.fitter.shards.size =>
      Errand.tries(try likeliest_gap(after.fitter.shards[number], before))
    else => none
  }
}

fn likeliest_gap(shard: Shard, game: Game) -> Int? {
  open = game.chalk.map(mark => mark.gap).filter(gap => game.fitter.is_open(gap))
  open.max_by(gap => likeness(shard, game.fitter.gaps[gap]).overlap)
}

// The shards that came from this plate.
pub fn Wreck.fresh(self) -> List<Traveler> {
  @travelers.filter(it => it.errand is not :moves_over(_, _))
}

pub fn Wreck.leftovers(self) -> List<Traveler> { @travelers.filter(it => it.errand is :tries(_)) }

pub fn Wreck.used_count(self) -> Int { @travelers.count(it => it.errand is :fills(_)) }

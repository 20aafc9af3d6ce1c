// The story of one broken plate, for the page to play out.
import ./fitter { likeness }
import ./game { Breakage, Game }
import ./outline { Point }
import ./plate { Shard }
import ./toss { Toss }

// `replaces` is a shard that takes a gap from a rougher one, which leaves the mosaic.
// `tries` is one that's held up to the open gap most like it, and then put back.
pub type Errand =
  | fills(gap: Int)
  | replaces(gap: Int)
  | tries(gap: Int)
  | moves_over(from: Int, to: Int)

pub data Traveler { key number: Int, shard: Shard, errand: Errand }

pub data Wreck { after: Game, cracks: List<List<Point>>, travelers: List<Traveler> }

// Whether an errand takes a shard from where it was to where the fitter has now put it.
spec fn is_true_to(errand: Errand, number: Int, before: [Int?], after: [Int?]) -> Bool {
  match errand {
    :fills(gap) =>
      not before.has(number) and holds(after, gap, number) and not is_lifted(gap, before, after)
    :replaces(gap) =>
      not before.has(number) and holds(after, gap, number) and is_lifted(gap, before, after)
    :tries(_) => not before.has(number) and not after.has(number)
    :moves_over(from, to) => from != to and holds(before, from, number) and holds(after, to, number)
  }
}

spec fn holds(assignment: [Int?], gap: Int, number: Int) -> Bool {
  0 <= gap < assignment.size and assignment[gap] == number
}

// The shard that was in this gap is no longer in any.
spec fn is_lifted(gap: Int, before: [Int?], after: [Int?]) -> Bool {
  0 <= gap < before.size and before[gap] is not none and not after.has(before[gap])
}

// Returns none if the toss wouldn't break a plate.
pub fn Wreck.of_toss(before: Game, pile: Int, toss: Toss) -> Wreck? {
  // The page tosses only through this, so it has to pass on what `Game.toss` promises.
  claim (result is not none) == before.would_break(pile, toss)
  claim if result is some(wreck) {
    identical(wreck.after.piles, before.piles)
      and identical(wreck.after.fitter.gaps, before.fitter.gaps)
      and wreck.after.broken == before.broken + [Breakage { pile, toss }]
      and wreck.after.fitter.filled() >= before.fitter.filled()
      and wreck.after.fitter.wastes_none(before.fitter.shards.size)
      and wreck.after.fitter.moved_only_to_fill_more(before.fitter.assignment)
      and is_permutation(
        wreck.after.fitter.shards,
        before.fitter.shards + before.piles[pile].plate.shatter(toss.strike()),
      )
  }

  // No shard sets out twice.
  claim if result is some(wreck) { wreck.travelers.all_distinct(it => it.number) }

  // Each traveler is the fitter's own shard, and goes where the fitter put it.
  claim if result is some(wreck) {
    every it in wreck.travelers {
      0 <= it.number < wreck.after.fitter.shards.size
        and identical(it.shard, wreck.after.fitter.shards[it.number])
        and is_true_to(
          it.errand, it.number, before.fitter.assignment, wreck.after.fitter.assignment,
        )
    }
  }

  // No shard turns up in a gap without traveling there.
  claim if result is some(wreck) {
    every gap, filler in wreck.after.fitter.assignment {
      if filler is some(number) {
        holds(before.fitter.assignment, gap, number)
          or any it in wreck.travelers { it.number == number }
      }
    }
  }

  // No shard leaves the mosaic unless one travels to its gap to replace it.
  claim if result is some(wreck) {
    every gap in 0..before.fitter.assignment.size {
      if is_lifted(gap, before.fitter.assignment, wreck.after.fitter.assignment) {
        any it in wreck.travelers { it.errand == :replaces(gap) }
      }
    }
  }

  var after = copy before
  if not after.toss(pile, toss) { return none }
  var travelers = List<Traveler>()
  for number, shard in after.fitter.shards {
    invariant every gap, filler in after.fitter.assignment {
      if filler is some(earlier) and earlier < number {
        holds(before.fitter.assignment, gap, earlier)
          or any it in travelers { it.number == earlier }
      }
    }

    if errand_of(number, before, after) is some(errand) {
      travelers.push(Traveler { number, shard, errand })
    }
  }

  Wreck { cracks: before.piles[pile].plate.clay.fracture(toss.strike()).cracks, travelers, after }
}

fn errand_of(number: Int, before: Game, after: Game) -> Errand? {
  claim if result is some(errand) {
    is_true_to(errand, number, before.fitter.assignment, after.fitter.assignment)
  } else {
    every gap, filler in after.fitter.assignment {
      filler != number or holds(before.fitter.assignment, gap, number)
    }
  }

  match (before.fitter.assignment.find(number), after.fitter.assignment.find(number)) {
    (some(from), some(to)) if from != to => Errand.moves_over(from, to)
    (none, some(gap))
      if before.fitter.assignment[gap] is some(rougher)
        and not after.fitter.assignment.has(rougher) => Errand.replaces(gap)
    (none, some(gap)) => Errand.fills(gap)
    (none, none) if number >= before.fitter.shards.size =>
      Errand.tries(try likeliest_gap(after.fitter.shards[number], before))
    else => none
  }
}

fn likeliest_gap(shard: Shard, game: Game) -> Int? {
  open = game.chalk.map(mark => mark.gap).filter(gap => game.fitter.is_open(gap))
  open.max_by(gap => likeness(shard, game.fitter.gaps[gap]).overlap)
}

// The shards that came from this plate.
pub fn Wreck.fresh(self) -> List<Traveler> {
  @travelers.filter(it => it.errand is not :moves_over(_, _))
}

pub fn Wreck.leftovers(self) -> List<Traveler> { @travelers.filter(it => it.errand is :tries(_)) }

pub fn Wreck.found_count(self) -> Int { @travelers.count(it => it.errand is :fills(_)) }

pub fn Wreck.replaced_count(self) -> Int { @travelers.count(it => it.errand is :replaces(_)) }

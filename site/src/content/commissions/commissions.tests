// These try all 999 commissions through the game itself, and share no checks with slow/vet.stet.
import fnv
import ../../rules/game { Game }
import ../../rules/outline { Point, area, covers }
import ../../rules/shapes { in_picture }
import ../../rules/toss { Toss }
import ../../rules/vector { Vector }

// A ninth of the commissions, so that no run of a test is long.
fn batch(nth: Int) -> List<Number> { List.filled_by(111, i => 111 * nth + i + 1) }

// Whether square boxes this wide would be clear of each other.
fn are_apart(centers: [Vector], width: F64) -> Bool {
  centers.all(a => centers.count(b => max((a - b).x.abs(), (a - b).y.abs()) < width) == 1)
}

test "the ledger has a line for each commission, with an attempt for each pile" {
  expect ledger.map(line => Int(line.size)) == List.filled_by(999, i => 1 + i % 3)
}

test "neighbors never share a motif, and each of the seven comes in all eight palettes" {
  orders = List.filled_by(999, i => Order(i + 1))
  for i in 1..999 { expect orders[i].motif != orders[i - 1].motif }
  expect Set.of(orders.map(it => (it.motif.name, it.palette.name))).size == 7 * 8
}

test "each commission has the piles, plates and chalk that its number calls for" {
  set_time_limit(120s)
  for number in batch(each(0..9)) {
    game = Game(design(number).kit)
    (piles, plates, smudge) = [(3, 2, 420.0), (1, 3, 0.0), (2, 2, 240.0)][number % 3]
    expect game.piles.size == piles and Set.of(game.piles.map(it => it.plate.name)).size == piles
    for index, pile in game.piles {
      marks = game.chalk_on(index)
      expect pile.count == plates and 3 <= marks.size <= 4
      expect pile.makers_toss.reach != 0 and pile.makers_toss.spin != 0
      expect are_apart(marks.map(mark => mark.number_at), 165.0)
      struck = pile.makers_toss.strike().spot
      for mark in marks {
        outline = game.fitter.gaps[mark.gap].outline
        expect mark.dots == outline.filter(it => (it.vector() - struck).length() >= smudge)
        expect mark.dots.size >= 10 and covers(outline, Point.near(mark.number_at))
        expect pile.plate.clay.flaws.all(flaw => (flaw - mark.number_at).length() > 82.5 + 138.5)
      }
    }
  }
}

test "each commission's gaps are large, inside the frame and clear of each other, as are their discs" {
  set_time_limit(120s)
  for number in batch(each(0..9)) {
    gaps = design(number).kit.traced().0
    expect are_apart(gaps.map(gap => gap.pose.at), 2.25 * 165.0)
    outlines = gaps.map(gap => in_picture(gap))
    for i, edge in outlines {
      expect area(edge) >= 130_000.0
      expect edge.all(corner => 22 < corner.x < 3978 and 22 < corner.y < 3978)
      for j, other in outlines {
        expect i == j or not edge.any(corner => covers(other, corner))
      }
    }
  }
}

// Each pile is tossed at each of the five slips, beside others at other slips and in turning
// orders. slow/vet.stet tries every smaller slip too.
test "each commission earns three stars by the maker's tosses, exact or as far out as allowed" {
  set_time_limit(120s)
  slips = [(0.0, 0.0), (3.0, 2.0), (3.0, -2.0), (-3.0, 2.0), (-3.0, -2.0)]
  (nth, round) = (each(0..9), each(0..5))
  for number in batch(nth) {
    var game = Game(design(number).kit)
    for turn in 0..game.piles.size {
      pile = (round + if round < 3 { turn } else { -turn }).floor_mod(game.piles.size)
      (reach, spin) = slips[(round + pile) % 5]
      expect game.toss(pile, game.piles[pile].makers_toss.adjusted(reach: reach, spin: spin))
    }

    expect (number, game.stars()) == (number, 3)
  }
}

test "no commission earns a star by tossing every plate without aiming" {
  set_time_limit(120s)
  for number in batch(each(0..9)) {
    var game = Game(design(number).kit)
    while not game.is_over() { expect game.toss(game.next_pile(0) else 0, Toss {}) }
    expect (number, game.stars()) == (number, 0)
  }
}

// People share numbers, and save their games as tosses, so a commission must never change. If this
// fails, then something has changed the cracks, the drafts, the petals or the plates.
test "no two commissions have a gap in common, and all are still the ones that were vetted" {
  set_time_limit(240s)
  var shapes = Set<Text>(), everything = ""
  for number in 1..=999 {
    kit = design(number).kit
    for pile in kit.piles {
      toss = pile.makers_toss
      everything.add("{pile.plate.name} {toss.height} {toss.reach} {toss.spin}")
      everything.add(spelled(pile.plate.clay.flaws.map(flaw => Point.near(flaw))))
    }

    for gap in kit.traced().0 {
      expect shapes.add(spelled(gap.outline))
      everything.add(gap.glaze.name + spelled(in_picture(gap)))
    }
  }

  expect fnv.hash_64(everything) == 13143522485311881626
}

fn spelled(points: [Point]) -> Text { points.map(it => " {it.x},{it.y}").join("") }

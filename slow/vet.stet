// Prints the ledger, which has a line for each commission, with the first attempt at each of its
// piles that's fit to play. It takes about 11 minutes of processor time.
//
//     stet build slow/vet.stet -o tmp/vet && tmp/vet > site/src/content/commissions/ledger.txt
import parallel
import ../site/src/content/commissions/draft { Draft }
import ../site/src/content/commissions/order { Order, last_number }
import ../site/src/rules/fitter { Fitter, Gap }
import ../site/src/rules/game { Game }
import ../site/src/rules/kit { Kit, Pile }
import ../site/src/rules/toss { Toss }

const most_attempts = 100_000

// A gap's mortar reaches 22 units past its edge.
const margin = 40.0
const spacing = 60.0

// On the smallest screen, a gap's disc is 372 units wide in the mosaic.
const disc_spacing = 380.0

fn main() {
  for line in parallel.filled_by(last_number, i => line_for(Order(i + 1))) { Console.print(line) }
}

fn line_for(order: Order) -> Text {
  var kit = Kit { piles: [], smudge: order.grade.smudge() }
  var attempts = List<Text>()
  for lot in 0..order.lots.size { attempts.push("{add_fit_pile(edit kit, order, lot)}") }
  attempts.join(" ")
}

// Returns the attempt that passed.
fn add_fit_pile(edit kit: Kit, order: Order, lot: Int) -> Int {
  for attempt in 0..most_attempts {
    draft = Draft.of(order, lot, attempt) else continue
    if not forgives_slips(draft.pile) { continue }
    kit.piles.push(draft.pile)
    game = Game(kit)
    if is_well_spaced(game.fitter.gaps) and unaimed_stars(game) == 0 { return attempt }
    _ = kit.piles.pop()
  }

  panic("no draft of this pile is fit to play")
}

// Each toss that's nearly the maker's fills all of the pile's own gaps. The fitter fills the most
// that it can, so the piles then finish the mosaic in any order, however each toss is out.
fn forgives_slips(pile: Pile) -> Bool {
  gaps = Kit { piles: [pile], smudge: 0.0 }.traced().0
  for spin in [2.0, -2.0, 1.0, -1.0, 0.0] {
    for reach in [3.0, -3.0, 2.0, -2.0, 1.0, -1.0, 0.0] {
      var fitter = Fitter(gaps)
      fitter.add(pile.plate.shatter(pile.makers_toss.adjusted(reach: reach, spin: spin).strike()))
      if fitter.filled() < gaps.size { return false }
    }
  }

  true
}

fn is_well_spaced(gaps: [Gap]) -> Bool {
  edges = gaps.map(gap => gap.pose.placed(gap.outline))
  for i, edge in edges {
    if not edge.all(it => margin < min(it.x, it.y) and max(it.x, it.y) < 4000.0 - margin) {
      return false
    }

    for j in 0..i {
      apart = gaps[i].pose.at - gaps[j].pose.at
      if max(apart.x.abs(), apart.y.abs()) < disc_spacing { return false }
      if edge.any(a => edges[j].any(b => (a - b).length() < spacing)) { return false }
    }
  }

  true
}

fn unaimed_stars(take game: Game) -> Int {
  for pile in 0..game.piles.size {
    while game.toss(pile, Toss {}) {}
  }

  game.stars()
}

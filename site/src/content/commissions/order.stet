// What a commission's number settles outright. Its flaws, tosses and gaps are drafted from this.
import random
import ../../rules/plate { Plate }
import ../../rules/strike { Force }
import ../butterfly
import ../cupboard
import ../goldfish
import ../motifs/motif { Motif }
import ../motifs/palette { Palette }
import ../motifs/scene { Scale, Scene }

pub const last_number = 999
pub type Number = Int where 1 <= it <= last_number

// It's none unless the text is just the digits of a commission's number.
pub fn number_in(text: Str) -> Number? { Number.of(try text.parse_digits(10)) }

expect ["1", "42", "042", "999"].map(it => number_in(it)) == [1, 42, 42, 999]

expect ["0", "1000", "4.5", "abc", "", "-1", "1e2", "42 ", "9".repeat(30)].all(
  it => number_in(it) is none
)

// A softer blow than `softest` seldom leaves enough shards that are small enough for the petals.
pub table Grade | piles: Size | plates_each: Size | fewest_flaws: Size | scale: Scale
    | softest: Force {
  one_pile    | 1 | 3 | 1 | :large | :knock
  two_piles   | 2 | 2 | 2 | :large | :knock
  three_piles | 3 | 2 | 3 | :small | :rap
}

pub table tip(grade: Grade) -> Str {
  :one_pile    => "Line the blue mark up with the chalk."
  :two_piles   => "Follow the worn chalk inward."
  :three_piles => "There's little chalk left."
}

pub fn Grade.smudge(self) -> F64 {
  match self {
    :one_pile => 0.0
    :two_piles => goldfish.design.kit.smudge
    :three_piles => butterfly.design.kit.smudge
  }
}

// What's asked of one pile. `petals` are the ones in the scene that its shards are to fill.
pub data Lot { kind: Plate, force: Force, petals: List<Int> }

pub data Order {
  number: Number,
  grade: Grade,
  motif: Motif,
  palette: Palette,
  scene: Scene,
  lots: List<Lot>,
}

pub fn Order.new(number: Number) -> Order {
  // No two of these counts share a factor, so each motif comes in every grade and every palette.
  grade = Grade.all[(number - 1) % Grade.all.size]
  motif = Motif.all[(number - 1) % Motif.all.size]
  palette = Palette.all[(number - 1) % Palette.all.size]
  scene = motif.scene(grade.scale, palette)

  // Petals are handed out by their pairs, so that both of a pair tend to get the same plate.
  var dice = random.new(number)
  var firsts = List.filled_by(scene.petals.size.ceil_div(2), pair => 2 * Int(pair))
  dice.shuffle(edit firsts)
  var free = firsts.flat_map(first => [first, first + 1]).filter(it => it < scene.petals.size)
  var lots = List<Lot>()
  for kind in dice.sample(cupboard.kinds, grade.piles) {
    force = Force.all[Int(grade.softest) + dice.below(Force.all.size - Int(grade.softest))]
    count = if force == grade.softest { 3 } else { 3 + dice.below(2) }
    lots.push(Lot { kind, force, petals: free[..count] })
    free.remove_range(0, count)
  }

  Order { number, grade, motif, palette, scene, lots }
}

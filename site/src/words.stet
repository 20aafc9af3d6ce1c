// What the page says about a toss, and what the mosaic's maker says about a game.
import ./rules/advice { Advice }
import ./rules/game { Game }
import ./rules/toss { Toss }
import ./rules/wreck { Wreck }
import ./sitting { Sitting }

pub fn height(toss: Toss) -> Text { "{toss.height} cm, {toss.force().cracks} cracks" }

pub fn reach(toss: Toss) -> Text {
  if toss.reach == 0 { return "dead center" }
  "{toss.reach.abs()} mm {if toss.reach < 0 { "short" } else { "long" }}"
}

pub fn spin(toss: Toss) -> Text {
  if toss.spin == 0 { return "none" }
  "{toss.spin.abs()}°/s {if toss.spin < 0 { "counterclockwise" } else { "clockwise" }}"
}

// Chooses what the maker says. The puzzle's own `brief` is for when there's nothing else.
pub fn remark(sitting: Sitting, brief: Str, is_shown_how: Bool) -> Text {
  game = sitting.game
  pile = sitting.pile
  if game.is_over() { return verdict(game, sitting.is_helped) }
  if sitting.phase == :settled and sitting.wreck is some(wreck) { return report(wreck, pile) }

  has_chalk = not game.chalk_on(pile).is_empty()
  will_break = game.piles[pile].plate.clay.can_be_struck_at(sitting.toss.strike().spot)
  if is_shown_how and has_chalk {
    suggested = suggestion(game.piles[pile].makers_toss)
    if will_break { suggested } else { "That misses the stone. {suggested}" }
  } else if not will_break {
    "That misses the stone, and lands whole in the straw. Bring the reach nearer to dead center."
  } else if not has_chalk {
    "I have all that I chalked on this plate, though a lucky shard might fit elsewhere."
  } else {
    advice.for_pile(game, pile).map(given => advised(given)) else brief
  }
}

fn suggestion(toss: Toss) -> Text { "Try {toss.height} cm, {reach(toss)}, and {spin(toss)}." }

expect suggestion(Toss { height: 175, reach: 30, spin: -25 })
  == "Try 175 cm, 30 mm long, and 25°/s counterclockwise."

fn report(wreck: Wreck, pile: Int) -> Text {
  count = tally(wreck.found_count(), wreck.replaced_count(), wreck.fresh().size)
  plates = "the {wreck.after.piles[pile].plate.name} plates"
  match advice.for_pile(wreck.after, pile) {
    none => "{count} That's all I need from {plates}."
    some(_) if wreck.after.left_in(pile) == 0 => "{count} That was the last of {plates}."
    some(given) => "{count} {advised(given)}"
  }
}

fn tally(found: Int, replaced: Int, shards: Int) -> Text {
  finds = "{if found == 0 { "None" } else { "{found}" }} of the {shards} shards found a gap"
  if replaced == 0 { return "{finds}." }
  rougher = if replaced == 1 { "a rougher one" } else { "rougher ones" }
  "{finds}, {if found == 0 { "but" } else { "and" }} {replaced} replaced {rougher}."
}

expect tally(0, 1, 13) == "None of the 13 shards found a gap, but 1 replaced a rougher one."

fn advised(given: Advice) -> Text {
  match given {
    :harder => "That plate landed too softly. Toss higher, for more cracks."
    :softer => "That plate landed too hard. Toss lower, for fewer cracks."
    :nearly => "That was the right force, but less than 1 mm from the right spot."
    :elsewhere(mm) => "That was the right force, but {mm} mm from the right spot."
  }
}

fn verdict(game: Game, is_helped: Bool) -> Text {
  plates = game.broken.size.with_noun("plate", "plates")
  match game.stars_earned(is_helped) {
    3 => "Every gap filled from {plates}, and not one wasted. I couldn't have done better."
    2 if is_helped => "Every gap filled from {plates}, with a little help."
    2 => "Every gap filled from {plates}. Lovely! It can be done with {game.piles.size}."
    1 => "That was the last plate, and we got at least halfway. I'll find you another stack."
    else => "That was the last plate. Never mind, the attic is full of them."
  }
}

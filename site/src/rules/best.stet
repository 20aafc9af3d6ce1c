// The most stars that each puzzle has earned, by its name.
import ./game { Stars }

pub fn stars_of(best: Map<Text, Stars>, name: Str) -> Stars { best.get(name) else 0 }

pub fn award(edit best: Map<Text, Stars>, name: Str, stars: Stars) {
  claim best.get(name) == max(stars, stars_of(old best, name))

  // Nobody's best goes down, and no other puzzle's changes at all.
  claim every other, before in old best { best.get(other) is some(after) and after >= before }
  claim every other: Text { other == name or best.get(other) == (old best).get(other) }

  best[name] = max(stars, stars_of(best, name))
}

// What the page says about a toss.
import ./rules/toss { Toss }

pub fn height(toss: Toss) -> Text { "{toss.height} cm, {toss.force().cracks} cracks" }

pub fn reach(toss: Toss) -> Text {
  if toss.reach == 0 { return "dead center" }
  "{toss.reach.abs()} mm {if toss.reach < 0 { "short" } else { "long" }}"
}

pub fn spin(toss: Toss) -> Text {
  if toss.spin == 0 { return "none" }
  "{toss.spin.abs()}°/s {if toss.spin < 0 { "counterclockwise" } else { "clockwise" }}"
}

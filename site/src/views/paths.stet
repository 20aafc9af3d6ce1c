// The text of SVG's paths and transforms.
import ../rules/fitter { Pose }
import ../rules/outline { Point }
import ../rules/pattern { Coat, Daub }
import ../rules/vector { Vector, pair }

pub fn line(points: [Point]) -> Text { "M" + points.map(point => "{point.x} {point.y}").join("L") }

pub fn closed(outline: [Point]) -> Text { line(outline) + "Z" }

pub fn painted(coat: Coat) -> Text { coat.daubs.map(daub => brushed(daub)).join("") }

fn brushed(daub: Daub) -> Text {
  (along, across) = (daub.axis * daub.length, daub.axis.turned(90.0) * daub.width)
  (heel, tip) = (daub.center - along, daub.center + along)
  match daub.brush {
    :oval => {
      arc = "A{daub.length} {daub.width} {daub.axis.angle().round_to(2)} 0 1 "
      "M{pair(heel)}{arc}{pair(tip)}{arc}{pair(heel)}Z"
    }
    // A quadratic curve gets halfway to its control point.
    :leaf => "M{pair(heel)}Q{pair(daub.center - across * 2.0)} {pair(tip)}Q{pair(daub.center + across * 2.0)} {pair(heel)}Z"
    :bar =>
      "M{pair(heel - across)}L{pair(tip - across)}L{pair(tip + across)}L{pair(heel + across)}Z"
  }
}

// Puts a shape whose center is at `center` into a pose.
pub fn posed(center: Vector, pose: Pose, scale: F64 = 1.0) -> Text {
  "translate({pair(pose.at)}) rotate({pose.turn.round_to(1)}) scale({scale.round_to(3)}) translate({pair(-center)})"
}

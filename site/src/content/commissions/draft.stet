// One try at a pile for a commission: a plate with its own flaws and grain, a toss, and the shards
// of that toss that would make good petals. Most tries are no use.
import random { Rng }
import ../../rules/fitter { Pose }
import ../../rules/fracture { Clay }
import ../../rules/kit { Pile, Want, chalk_left, has_room_for_number }
import ../../rules/outline { Point, area, centroid, covers }
import ../../rules/plate { Plate, Shard }
import ../../rules/rim { Form }
import ../../rules/strike { Force }
import ../../rules/toss { Toss, cm_per_force, lowest }
import ../../rules/vector { Vector, polar, xy }
import ../designing { plate_units }
import ../motifs/scene { Petal, Scale }
import ./order { Order }

const fewest_dots = 10
const flaw_spacing = 320.0

// A gap takes up at least this share of its petal's length times its width.
const least_share = 0.24

// A wanted shard, and how it lies on one of the scene's petals.
pub data Inlay { petal: Int, shard: Shard, pose: Pose }

pub data Draft { pile: Pile, inlays: List<Inlay> }

// It's none if too few of the shards would do.
pub fn Draft.of(order: Order, lot: Int, attempt: Int) -> Draft? {
  asked = order.lots[lot]
  var dice = random.stream(10 * order.number + lot, attempt)
  form = asked.kind.clay.form
  flaws = scattered_flaws(form, order.grade.fewest_flaws + dice.below(2), edit dice)
  plate = Plate { ..asked.kind, clay: Clay { form, flaws, grain: dice.below(1_000_000) } }
  makers_toss = toss_with(asked.force, edit dice)
  strike = makers_toss.strike()
  pieces = plate.clay.fracture(strike).tiling.pieces.filter(
    piece => is_petal_shaped(piece, order.grade.scale)
      and has_clear_number(piece, flaws)
      and chalk_left(piece, strike.spot, order.grade.smudge()).size >= fewest_dots
  )
  if pieces.size < asked.petals.size { return none }

  // A white shard makes a poor show on a pale petal, so it's the last choice.
  shards = pieces
    .map(piece => Shard(piece, plate.pattern))
    .sorted_by(shard => (shard.glaze == :white, -area(shard.outline)))
  inlays = List.filled_by(asked.petals.size, i => {
    petal = asked.petals[i]
    pose = pose_on(shards[i].outline, order.scene.petals[petal], order.grade.scale)
    Inlay { petal, shard: shards[i], pose }
  })

  wants = inlays.map(it => Want.posed(it.shard.silhouette.center, strike.spot, it.pose))
  Draft { pile: Pile { plate, count: order.grade.plates_each, makers_toss, wants }, inlays }
}

fn scattered_flaws(form: Form, count: Int, edit dice: Rng) -> List<Vector> {
  var flaws = List<Vector>()
  while flaws.size < count {
    angle = F64(dice.below(360))
    spot = Point.near(polar(form.radius_at(angle) * (0.25 + 0.5 * dice.float()), angle)).vector()
    if flaws.all(flaw => (flaw - spot).length() >= flaw_spacing) { flaws.push(spot) }
  }

  flaws
}

// Its height is in the middle of the force's band.
fn toss_with(force: Force, edit dice: Rng) -> Toss {
  Toss {
    height: lowest + cm_per_force * Int(force) + cm_per_force / 2,
    reach: either_way(12 + dice.below(44), edit dice),
    spin: either_way(5 + 5 * dice.below(18), edit dice),
  }
}

fn either_way(amount: Int, edit dice: Rng) -> Int {
  if dice.below(2) == 0 { amount } else { -amount }
}

// The last test keeps a number away from where the blue mark starts. The mark can't hide one, since
// numbers lie over it. But the test has to stay, as it decides which shards the commissions want.
fn has_clear_number(piece: [Point], flaws: [Vector]) -> Bool {
  center = centroid(piece)
  covers(piece, Point.near(center))
    and has_room_for_number(center, flaws)
    and (center - Toss {}.strike().spot).length() > 150.0
}

// A shard points from its farthest corner through its center.
fn axis_of(piece: [Point]) -> F64 {
  center = centroid(piece)
  away = piece.map(corner => center - corner.vector()).max_by(it => it.length())
  away?.angle() else panic("a shard has corners")
}

// A shard's corners when it's been laid along the x axis, with the middle of its bounds at the
// origin. Also where its center then is.
fn laid_out(piece: [Point]) -> (List<Vector>, Vector) {
  (center, axis) = (centroid(piece), axis_of(piece))
  corners = piece.map(corner => (corner.vector() - center).turned(-axis))
  (xs, ys) = (corners.map(it => it.x).sorted(), corners.map(it => it.y).sorted())
  middle = xy(xs[0] + xs[xs.size - 1], ys[0] + ys[ys.size - 1]) / 2.0
  (corners.map(corner => corner - middle), -middle)
}

// It's within an oval that's about as large as a petal.
fn is_petal_shaped(piece: [Point], scale: Scale) -> Bool {
  (length, width) = (scale.length * plate_units, scale.width * plate_units)
  area(piece) >= least_share * length * width
    and laid_out(piece).0.all(it => xy(it.x / length, it.y / width).length() <= 0.54)
}

fn pose_on(piece: [Point], petal: Petal, scale: Scale) -> Pose {
  Pose {
    at: petal.along(0.5 * scale.length) * plate_units + laid_out(piece).1.turned(petal.heading),
    turn: petal.heading - axis_of(piece),
  }
}

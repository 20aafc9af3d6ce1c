// What any puzzle is played with: its piles of plates, and the gaps and chalk that come from them.
// The gaps are traced from shards that the maker once broke, so a puzzle can always be finished.
import ./fitter { Gap, Pose }
import ./outline { Point, covers }
import ./plate { Plate, Shard }
import ./toss { Toss }
import ./vector { Vector, polar }

// The shard that has this spot of the plate goes in the mosaic. The place that was struck is put at
// `root`, and the shard points away from there along `heading`, as a petal or a fin would.
pub data Want { spot: Point, root: Vector, heading: F64 }

// Some identical plates, and what the maker got from one.
pub data Pile { plate: Plate, count: Size = 2, makers_toss: Toss, wants: List<Want> }

// The wanted shards are chalked on the plates. The chalk has rubbed off within `smudge` of where
// the maker struck, so a larger smudge makes that spot harder to find.
pub data Kit { piles: List<Pile>, smudge: F64 }

// A gap's number is drawn 83 units in radius, and a flaw's rings 139.
const room_for_number = 225.0

// What's left of one gap's outline on a pile's plates, and where its number is written.
pub data Chalk { key gap: Int, pile: Int, number_at: Vector, dots: List<Point> }

// Returns the gaps, and the chalk for each.
pub fn Kit.traced(self) -> (List<Gap>, List<Chalk>) {
  var gaps = List<Gap>(), chalk = List<Chalk>()
  for index, pile in @piles {
    strike = pile.makers_toss.strike()
    shards = pile.plate.shatter(strike)
    for want in pile.wants {
      shard = shards.first_where(shard => covers(shard.outline, want.spot))
        else panic("a wanted spot is off the plate")
      dots = chalk_left(shard.outline, strike.spot, @smudge)
      number_at = spot_for_number(shard, pile.plate.clay.flaws)
      chalk.push(Chalk { gap: gaps.size, pile: index, number_at, dots })
      gaps.push(Gap {
        outline: shard.outline,
        glaze: shard.glaze,
        silhouette: shard.silhouette,
        pose: want.pose(shard.silhouette.center - strike.spot),
      })
    }
  }

  (gaps, chalk)
}

pub fn chalk_left(outline: [Point], struck: Vector, smudge: F64) -> List<Point> {
  outline.filter(corner => (corner.vector() - struck).length() >= smudge)
}

pub fn has_room_for_number(spot: Vector, flaws: [Vector]) -> Bool {
  room_at(spot, flaws) >= room_for_number
}

fn room_at(spot: Vector, flaws: [Vector]) -> F64 {
  flaws.map(flaw => (flaw - spot).length()).min() else F64.infinity()
}

// The shard's center, or if a flaw is in the way, the clearest spot that's halfway to a corner.
fn spot_for_number(shard: Shard, flaws: [Vector]) -> Vector {
  center = shard.silhouette.center
  if has_room_for_number(center, flaws) { return center }
  halfway = shard.outline.map(corner => (center + corner.vector()) / 2.0)
  halfway.max_by(spot => room_at(spot, flaws)) else panic("a shard has corners")
}

fn Want.pose(self, from_strike: Vector) -> Pose {
  Pose { at: @root + polar(from_strike.length(), @heading), turn: @heading - from_strike.angle() }
}

// The want that puts the shard whose center this is into a pose.
pub fn Want.posed(center: Vector, struck: Vector, pose: Pose) -> Want {
  from_strike = (center - struck).turned(pose.turn)
  Want { spot: Point.near(center), root: pose.at - from_strike, heading: from_strike.angle() }
}

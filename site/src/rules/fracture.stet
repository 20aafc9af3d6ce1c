// Breaks a plate. The same strike on the same clay always gives the same pieces.
import random { Rng }
import ./crack { course, stopped }
import ./outline { Point, covers }
import ./rim { Form }
import ./strike { Force, Strike }
import ./tiling { Tiling }
import ./vector { Vector }

// A blow that's nearer to the rim than this only grazes the plate.
const graze = 100.0

// The grain is a seed, which sets the angles that cracks start at, and where they fork.
pub data Clay { form: Form, flaws: List<Vector>, grain: Int }

// The cracks are in the order that they ran.
pub data Fracture { tiling: Tiling, cracks: List<List<Point>> = [] }

spec fn Fracture.is_on_rim_or_crack(self, spot: Point, crack_count: Int) -> Bool {
  @tiling.rim.has(spot) or any i, line in @cracks { i < crack_count and line.has(spot) }
}

// Each crack ends on the rim or on an earlier crack, and the pieces have no corners anywhere else.
spec fn Fracture.is_joined_up(self) -> Bool {
  (every i, line in @cracks { line.last() is some(end) and @is_on_rim_or_crack(end, i) })
    and every corner: Point {
      if @tiling.has_corner(corner) { @is_on_rim_or_crack(corner, @cracks.size) }
    }
}

pub fn Clay.can_be_struck_at(self, spot: Vector) -> Bool {
  spot.length() <= @form.radius_at(spot.angle()) - graze
}

// The directions in which cracks leave the strike, wherever on the plate that is.
pub fn Clay.headings(self, force: Force) -> List<F64> {
  var grain = random.stream(@grain, force.cracks)
  first = grain.float() * 360.0
  List.filled_by(
    force.cracks,
    i => first + (F64(i) + 0.25 * grain.float()) * 360.0 / F64(force.cracks),
  )
}

pub fn Clay.fracture(self, strike: Strike) -> Fracture {
  claim result.tiling.rim == @form.rim()
  claim result.is_joined_up()

  // Every crack, even a fork, is steered by all of the plate's flaws, and away from the strike.
  claim before course(_, _, away_from, flaws, _) {
    identical(flaws, @flaws) and away_from == Point.near(strike.spot)
  }

  var grain = random.stream(@grain, -strike.force.cracks)
  struck = Point.near(strike.spot)
  var rays =
    @headings(strike.force).map(heading => course(struck, heading, struck, @flaws, grain.next()))
  var fracture = Fracture { tiling: Tiling.whole(@form.rim()) else panic("the rim is tangled") }

  // One crack from the strike to the rim would leave the plate in one piece, so two go together.
  opposite = rays.remove(rays.size / 2)
  fracture.run_across(rays[0], opposite)
  for ray in rays[1..] { fracture.run(ray) }
  for (start, heading) in forks(fracture.cracks, strike.force, edit grain) {
    fracture.run(course(start, heading, struck, @flaws, @grain))
  }

  fracture
}

// Where each fork starts, and its heading. A ray may fork once to each side. It draws from the
// grain even if it's too short to fork, so that its length has no effect on the other rays.
fn forks(rays: [List<Point>], force: Force, edit grain: Rng) -> List<(Point, F64)> {
  var found = List<(Point, F64)>()
  for ray in rays {
    for side in [1.0, -1.0] {
      step = grain.between(9, 15)
      angle = F64(grain.between(50, 72))
      if grain.chance(force.fork_chance) and step + 5 < ray.size {
        found.push((ray[step], (ray[step].vector() - ray[0].vector()).angle() + side * angle))
      }
    }
  }

  found
}

fn Fracture.run_across(edit self, one_way: [Point], other_way: [Point]) {
  proved require @is_joined_up()
  claim @is_joined_up()
  claim @tiling.rim == old @tiling.rim

  one = stopped(one_way, @tiling.rim) else return
  other = stopped(other_way, @tiling.rim) else return
  if @cut_along(0, one.reversed() + other[1..]) { @cracks.extend([one, other]) }
}

// Runs a crack that starts on an earlier one. It dies out if there's no room for its first step.
fn Fracture.run(edit self, path: [Point]) {
  proved require @is_joined_up()
  claim @is_joined_up()
  claim @tiling.rim == old @tiling.rim

  index =
    @tiling.pieces.find_where(piece => piece.has(path[0]) and covers(piece, path[1])) else return
  line = stopped(path, @tiling.pieces[index]) else return
  if @cut_along(index, line) { @cracks.push(line) }
}

fn Fracture.cut_along(edit self, index: Int, line: [Point]) -> Bool {
  claim @tiling.rim == old @tiling.rim
  claim @cracks == old @cracks and (result or identical(self, old self))
  claim every corner: Point {
    if @tiling.has_corner(corner) { (old @tiling).has_corner(corner) or line.has(corner) }
  }

  last = line.size - 1
  from = @tiling.pieces[index].find(line[0]) else panic("a crack starts on a corner")
  to = @tiling.pieces[index].find(line[last]) else panic("a crack ends on a corner")
  if from < to { return @tiling.cut(index, from, to, line[1..last]) }
  to < from and @tiling.cut(index, to, from, line[1..last].reversed())
}

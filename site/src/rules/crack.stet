// The path of a single crack.
import random
import ./outline { Point, turn }
import ./vector { Vector, polar, wrapped }

pub const step_length = 40.0
pub const flaw_reach = 420.0

// This many steps take a crack off any plate.
const most_steps = 80
const wobble_degrees = 9.0
const flaw_pull_degrees = 34.0

// With any more, the first two cracks could curl round and meet before they reached the rim.
const most_bend_degrees = 35.0

// A crack may turn this far from the line that leads straight out from the strike.
const widest_degrees = 78.0

// The way that a crack would run if nothing stopped it.
pub fn course(
  start: Point,
  first_heading: F64,
  struck: Point,
  flaws: [Vector],
  seed: i128,
) -> List<Point> {
  var grain = random.new(seed)
  var path: List<Point> = [start]
  var tip = start.vector(), heading = first_heading
  for _ in 0..most_steps {
    wobble = (grain.float() * 2.0 - 1.0) * wobble_degrees
    tip += polar(step_length, kept_outward(heading + wobble, tip - struck.vector()))
    path.push(Point.near(tip))
    heading += flaws.sum(flaw => pull(flaw - tip, heading))
    heading = heading.clamp(first_heading - most_bend_degrees, first_heading + most_bend_degrees)
  }

  path
}

// The degrees that a flaw turns a crack by in one step. The pull fades smoothly with distance, and
// as the flaw falls behind, so that two strikes close together give much the same cracks.
fn pull(to_flaw: Vector, heading: F64) -> F64 {
  nearness = 1.0 - to_flaw.length() / flaw_reach
  if nearness <= 0.0 { return 0.0 }
  bearing = polar(1.0, to_flaw.angle() - heading)
  flaw_pull_degrees * nearness * bearing.y * max(bearing.x, 0.0)
}

fn kept_outward(heading: F64, from_strike: Vector) -> F64 {
  if from_strike.length() == 0.0 { return heading }
  outward = from_strike.angle()
  outward + wrapped(heading - outward).clamp(-widest_degrees, widest_degrees)
}

// Cuts a course short where it first meets the edge of the piece that it's in, which is the rim or
// an earlier crack. The result ends on the nearest corner that's in sight, so the piece next door
// keeps its shape exactly.
pub fn stopped(path: [Point], piece: [Point]) -> List<Point>? {
  // Up to its last step, the crack keeps to its course.
  claim if result is some(line) {
    2 <= line.size <= path.size
      and line[..line.size - 1] == path[..line.size - 1]
      and piece.has(line[line.size - 1])
  }

  for step in 1..path.size {
    (from, to) = (path[step - 1], path[step])
    met = if piece.has(to) { to } else { corner_met(from, to, piece) else continue }

    // A bend that's very near the corner would leave a hook.
    last = if step > 1 and distance(from, met) < 0.75 * step_length { step - 2 } else { step - 1 }
    nearest_first = piece.sorted_by(corner => distance(corner, met))
    end = try nearest_first.first_where(corner => corner_met(path[last], corner, piece) is none)
    return path[..last + 1] + [end]
  }

  none
}

// The corner nearest to where a line first crosses the piece's edge, not counting the line's ends.
fn corner_met(from: Point, to: Point, piece: [Point]) -> Point? {
  var met = List<Point>()
  for i, a in piece {
    b = piece[(i + 1) % piece.size]
    if a == from or b == from or a == to or b == to { continue }
    if straddles(a, b, from, to) and straddles(from, to, a, b) {
      met.push(if turn(from, to, a).abs() <= turn(from, to, b).abs() { a } else { b })
    }
  }

  met.min_by(corner => distance(from, corner))
}

// Whether the line through `from` and `to` passes between a and b, or through just one of them.
fn straddles(a: Point, b: Point, from: Point, to: Point) -> Bool {
  turn(from, to, a).clamp(-1, 1) != turn(from, to, b).clamp(-1, 1)
}

pub fn distance(a: Point, b: Point) -> F64 { (a.vector() - b.vector()).length() }

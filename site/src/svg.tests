// Reads shapes back from the page, as a browser would understand them.
import test_tabs { BrowserTab, css }
import ./rules/vector { Vector, xy }

pub fn attribute(tab: BrowserTab, selector: Str, name: Str) -> Text {
  tab.attribute(css(selector), name) else panic("that attribute isn't there")
}

// The points of a path that has only straight lines.
pub fn points(path: Str) -> List<Vector> {
  path[1..].replace("M", "L").replace("Z", "").split('L').list().map(pair => point(pair))
}

pub fn position(transform: Str) -> Vector { point(transform.cut(')').0.replace("translate(", "")) }

fn point(pair: Str) -> Vector {
  [x, y] = numbers(pair) else panic("that isn't a point")
  xy(x, y)
}

fn numbers(text: Str) -> List<F64> { text.split(' ').list().filter_map(it => it.to_float()) }

// SVG takes the last step of a transform first.
fn transformed(start: Vector, transform: Str) -> Vector {
  var spot = start
  for step in transform.split(')').list().reversed() {
    (name, some(amounts)) = step.trim().cut('(') else continue
    spot = match (name, numbers(amounts)) {
      ("translate", [x, y]) => spot + xy(x, y)
      ("rotate", [degrees]) => spot.turned(degrees)
      ("scale", [factor]) => spot * factor
      else => panic("that transform isn't known")
    }
  }

  spot
}

// Where a path's corners are, once they've been moved by an element's transform.
pub fn corners(tab: BrowserTab, path: Str, moved_by: Str) -> List<Vector> {
  transform = attribute(tab, moved_by, "transform")
  points(attribute(tab, path, "d")).map(corner => transformed(corner, transform))
}

// The selector of the path that an element is clipped to. Its id has to be the only one like it,
// since a browser would clip to the first.
pub fn clip_path(tab: BrowserTab, clipped: Str) -> Text {
  id = attribute(tab, clipped, "clip-path").replace("url(#", "").replace(")", "")
  expect tab.count(css("[id='{id}']")) == 1
  "clipPath[id='{id}'] > *"
}

// Transforms are rounded to a tenth of a degree, which can move a far corner by about a unit.
pub fn coincide(one: [Vector], other: [Vector]) -> Bool {
  one.size == other.size
    and List.filled_by(one.size, i => one[i] - other[i]).all(it => it.length() < 1.5)
}

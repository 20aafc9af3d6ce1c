// What any puzzle is designed with. Its picture is 400 units square, and each of those is ten of a
// plate's units.
import ../rules/kit { Kit, Want }
import ../rules/outline { Coordinate, Point }
import ../rules/vector { xy }

pub const plate_units = 10.0

// The way that a patch's tiles run. A `whole` patch is a single tile.
pub type Lay = whole | rows(angle: Int) | waves | rings(x: Int, y: Int)

// A part of the picture that the maker has already tiled. Its outline is an SVG path.
pub data Patch { color: Literal, lay: Lay, outline: Text }

// The brief is what the maker says before the first toss.
pub data Design { brief: Text, picture: List<Patch>, kit: Kit }

pub fn patch(color: Literal, lay: Lay, outline: Str) -> Patch { Patch { color, lay, outline } }

pub fn oval(x: Int, y: Int, across: Int, down: Int) -> Text {
  "M{x - across} {y}a{across} {down} 0 0 1 {2 * across} 0a{across} {down} 0 0 1 {-2 * across} 0Z"
}

pub fn circle(x: Int, y: Int, radius: Int) -> Text { oval(x, y, radius, radius) }

pub fn want(spot: (Coordinate, Coordinate), root: (F64, F64), heading: F64) -> Want {
  Want { spot: Point { x: spot.0, y: spot.1 }, root: xy(root.0, root.1) * plate_units, heading }
}

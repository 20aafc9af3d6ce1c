import ./fracture { Clay }
import ./outline { Outline, Point, covers }
import ./pattern { Glaze, Pattern }
import ./silhouette { Silhouette }
import ./strike { Strike }
import ./tiling { cover_exactly, pieces_cover_exactly }

const sample_spacing = 30

pub data Plate { name: Text, clay: Clay, pattern: Pattern }

// A shard's outline stays where it was on the plate, so it frames its own part of the pattern.
// `glaze` is the one that covers most of that part.
pub data Shard { outline: Outline, pattern: Pattern, glaze: Glaze, silhouette: Silhouette }

pub fn Shard.new(outline: [Point], pattern: Pattern) -> Shard {
  claim result.outline == outline and identical(result.pattern, pattern)

  Shard { outline, pattern, glaze: main_glaze(outline, pattern), silhouette: Silhouette(outline) }
}

pub fn Plate.shatter(self, strike: Strike) -> List<Shard> {
  claim cover_exactly(result.map(shard => shard.outline), @clay.form.rim())
  claim every shard in result { identical(shard.pattern, @pattern) }

  broken = @clay.fracture(strike).tiling
  proof pieces_cover_exactly(broken)
  broken.pieces.map(piece => Shard(piece, @pattern))
}

fn main_glaze(outline: [Point], pattern: Pattern) -> Glaze {
  glazes = samples(outline).map(spot => pattern.glaze_at(spot.vector()))
  Glaze.all.max_by(glaze => glazes.count(seen => seen == glaze)) else panic("there are glazes")
}

// Evenly spaced spots in an outline. A splinter may have none, and then its corners will do.
fn samples(outline: [Point]) -> List<Point> {
  xs = outline.map(corner => corner.x).sorted()
  ys = outline.map(corner => corner.y).sorted()
  var spots = List<Point>()
  for x in xs[0]..xs[xs.size - 1] by sample_spacing {
    for y in ys[0]..ys[ys.size - 1] by sample_spacing {
      if covers(outline, Point { x, y }) { spots.push(Point { x, y }) }
    }
  }

  if spots.is_empty() { outline } else { spots }
}

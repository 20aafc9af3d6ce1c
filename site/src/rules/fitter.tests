import ./outline { Coordinate }
import ./pattern { Pattern }
import ./shapes { points, rectangle }
import ./vector { xy }

// Tiles of these widths often fit each other, and often don't.
type Step = Int where 0 <= it < 16
type FewSteps = List<Step> where it.size <= 4
type FewPlates = List<FewSteps> where it.size <= 4

fn tile(width: Coordinate, glaze: Glaze = :blue) -> Shard {
  Shard(rectangle(width, 200), Pattern { ground: glaze })
}

fn gap_for(shard: Shard) -> Gap {
  pose = Pose { at: xy(7.0, 8.0), turn: 30.0 }
  Gap { outline: shard.outline, glaze: shard.glaze, silhouette: shard.silhouette, pose }
}

// The width of the tile in each gap.
fn widths(fitter: Fitter) -> List<Int?> {
  fitter.assignment.map(filler => filler.map(shard => Int(fitter.shards[shard].outline[1].x)))
}

test "a shard has to have the gap's glaze, and four fifths of its shape" {
  gap = gap_for(tile(400))
  expect fits(tile(330), gap) and fits(tile(485), gap)
  expect not fits(tile(310), gap) and not fits(tile(515), gap)
  expect not fits(tile(400, glaze: :teal), gap)
}

test "a shard is turned to lie as its gap does" {
  gap = gap_for(Shard(points([(0, 0), (0, 900), (-300, 0)]), Pattern { ground: :red }))
  shard = Shard(points([(0, 0), (900, 0), (0, 300)]), Pattern { ground: :red })
  expect pose_in(shard, gap) == Pose { at: xy(7.0, 8.0), turn: 120.0 }
}

test "one shard fills only one of two gaps that are alike" {
  var fitter = Fitter([gap_for(tile(400)), gap_for(tile(400))])
  fitter.add([tile(400)])
  expect widths(fitter) == [400, none]
}

test "of two shards from one plate, the closer fit gets the gap" {
  var fitter = Fitter([gap_for(tile(400))])
  fitter.add([tile(350), tile(390)])
  expect widths(fitter) == [390]
}

test "a shard from an earlier plate gives up a perfect fit if that fills one more gap" {
  var fitter = Fitter([gap_for(tile(400)), gap_for(tile(470))])
  fitter.add([tile(400)])
  expect widths(fitter) == [400, none]
  fitter.add([tile(340)])
  expect widths(fitter) == [340, 400]
}

test "a later shard replaces one that's at least five points rougher, if it has the gap's glaze" {
  var fitter = Fitter([gap_for(tile(400))])
  fitter.add([tile(340)])
  fitter.add([tile(355), tile(400, glaze: :teal)])
  expect widths(fitter) == [340]
  fitter.add([tile(385), tile(395), tile(375)])
  expect widths(fitter) == [395]
}

test "a rough shard moves over if that fills a gap, and isn't replaced" {
  var fitter = Fitter([gap_for(tile(400)), gap_for(tile(520))])
  fitter.add([tile(450)])
  expect widths(fitter) == [450, none]
  fitter.add([tile(400)])
  expect widths(fitter) == [400, 450]
}

// 450 is sorted first for its perfect fit in the first gap, but goes to the open one.
test "a shard isn't left over for a rougher one of its own plate, which then tries elsewhere" {
  var fitter = Fitter([gap_for(tile(450)), gap_for(tile(530))])
  fitter.add([tile(380)])
  fitter.add([tile(450), tile(580)])
  expect widths(fitter) == [450, 580]
}

test "a filled gap stays filled, however shards move over and replace each other" (
  gaps: FewSteps,
  plates: FewPlates,
) {
  var fitter = Fitter(gaps.map(step => gap_for(tile(320 + 15 * step))))
  for plate in plates {
    before = copy fitter.assignment
    fitter.add(plate.map(step => tile(320 + 15 * step)))
    for gap, filler in before { expect filler is none or not fitter.is_open(gap) }
  }
}

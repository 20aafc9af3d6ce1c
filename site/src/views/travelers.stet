// Shards on their way between the bench and the mosaic. They're drawn in the mosaic's <svg>, which
// lets them overflow.
import page
import ../play
import ../rules/vector { xy }
import ../rules/wreck { Wreck }
import ./bench
import ./china { ShardFace }
import ./journey { BenchPosition }
import ./paths

pub view Travelers(wreck: Wreck, mosaic_size: F64) {
  var position = find_bench(mosaic_size) else BenchPosition {}

  for i, traveler in wreck.travelers {
    progress = journey.own_progress(play.progress, i, wreck.travelers.size)
    now = journey.placement(traveler, wreck.after.fitter.gaps, @position, progress)
    <g
      class="traveler"
      transform={paths.posed(traveler.shard.silhouette.center, now.pose, scale: now.scale)}
    >
      <ShardFace shard={traveler.shard} place={:air} number={traveler.number}/>
    </g>
  }
}

// The layout differs from screen to screen, so the bench has to be measured.
fn find_bench(mosaic_size: F64) -> BenchPosition? {
  (plate, mosaic) = (try page.rect("#bench"), try page.rect("#mosaic"))
  if mosaic.width == 0.0 { return none }
  units_per_pixel = mosaic_size / mosaic.width
  BenchPosition {
    middle: (xy(plate.x - mosaic.x, plate.y - mosaic.y) + plate.width / 2.0) * units_per_pixel,
    scale: plate.width * units_per_pixel / bench.size,
  }
}

// The mosaic, with its gaps and the shards that fill them.
import ../play
import ../rules/fitter { Gap, pose_in }
import ../rules/plate { Shard }
import ./china { ShardFace }
import ./journey { Lift }
import ./paths
import ./picture { Picture }
import ./tag { Tag }
import ./travelers { Travelers }

const size = 4000.0

pub view Wall() {
  live airborne = if play.phase == :fitting and play.wreck is some(wreck) {
    wreck.travelers.map(it => it.number)
  } else {
    []
  }

  live lifts = if play.phase == :fitting and play.wreck is some(wreck) {
    journey.lifts(wreck.travelers, wreck.after.fitter.gaps, play.progress)
  } else {
    []
  }

  live vacated = @lifts.map(it => it.gap)

  <div class="frame">
    <Picture patches={play.design.picture}/>
    <svg
      id="mosaic"
      viewBox="0 0 {size} {size}"
      role="img"
      aria-label="The {play.puzzle.title()} mosaic"
    >
      fitter = play.game.fitter
      for number, gap in fitter.gaps key number {
        <g class="gap" class.vacated={@vacated.has(number)} id="gap-{number}">
          <Hollow gap={gap}/>
          if fitter.assignment[number] is some(shard) and not @airborne.has(shard) {
            if not @vacated.has(number) {
              <SetShard shard={fitter.shards[shard]} gap={gap} number={number}/>
            }
          } else {
            <Tag gap={number} at={gap.pose.at}/>
          }
        </g>
      }
      for lift in @lifts { <Lifted lift={lift}/> }
      if play.phase == :fitting and play.wreck is some(wreck) {
        <Travelers wreck={wreck} mosaic_size={size}/>
      }
    </svg>
  </div>
}

// Bare mortar, washed with the glaze that's wanted.
view Hollow(gap: Gap) {
  live edge = paths.closed(gap.outline)

  <g class="hollow" transform={paths.posed(gap.silhouette.center, gap.pose)}>
    <path class="mortar" d={@edge}/>
    <path class="wash" d={@edge} fill={gap.glaze.color} stroke={gap.glaze.color}/>
  </g>
}

// It's drawn after all the gaps, so that it passes over its neighbors.
view Lifted(lift: Lift) {
  live gap = play.game.fitter.gaps[lift.gap]
  live rougher = play.game.fitter.assignment[lift.gap] else panic("only a filled gap is replaced")

  <g
    class="lifted"
    opacity={lift.opacity.round_to(3)}
    transform={paths.posed(@gap.pose.at, lift.placement.pose, scale: lift.placement.scale)}
  >
    <SetShard shard={play.game.fitter.shards[@rougher]} gap={@gap} number={lift.gap}/>
  </g>
}

// Whatever overhangs the gap is nipped off.
view SetShard(shard: Shard, gap: Gap, number: Int) {
  <clipPath id="nipped-{number}">
    <path d={paths.closed(gap.outline)} transform={paths.posed(gap.silhouette.center, gap.pose)}/>
  </clipPath>
  <g clip-path="url(#nipped-{number})">
    <g class="set" transform={paths.posed(shard.silhouette.center, pose_in(shard, gap))}>
      <ShardFace shard={shard} place={:wall} number={number}/>
    </g>
  </g>
}

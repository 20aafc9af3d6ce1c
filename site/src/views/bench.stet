// A close look at the plate in hand, from above and with its pattern upright.
import ../play
import ../rules/advice
import ../rules/fracture { Clay }
import ../rules/kit { Chalk }
import ../rules/outline { Point }
import ../rules/strike { Strike }
import ../rules/vector { Vector, pair, polar, xy }
import ../rules/wreck { Traveler }
import ./china { ShardFace, WholePlate }
import ./journey
import ./paths
import ./tag { Tag }

pub const size = 2400.0

pub view Bench() {
  var held_by: Int? = none

  fn take_hold(event: PointerEvent) {
    if event.button != 0 or not play.can_aim { return }
    @held_by = event.id
    drag(event)
  }

  fn drag(event: PointerEvent) {
    if @held_by != event.id { return }
    play.aim(play.toss.spun_toward((xy(event.x, event.y) - event.width / 2.0).angle()))
  }

  <svg
    id="bench"
    viewBox="{-size / 2.0} {-size / 2.0} {size} {size}"
    role="img"
    aria-label="The {play.plate.name} plate"
    on.pointerdown={take_hold(event)}
    on.pointermove={drag(event)}
    on.pointerup={@held_by = none}
    on.pointercancel={@held_by = none}
  >
    if play.wreck is some(wreck) and play.phase != :cracking {
      if play.phase == :parting {
        <Shards lying={wreck.fresh()} apart={journey.eased(play.progress, 0.0, 0.6)}/>
      }
      if play.phase == :settled { <Shards lying={wreck.leftovers()} apart={1.0}/> }
    } else {
      chalk = play.game.chalk_on(play.pile)
      <WholePlate plate={play.plate} place={:bench}/>
      <ChalkMarks marks={chalk}/>
      for i, flaw in play.plate.clay.flaws key i { <Flaw at={flaw}/> }
      if play.wreck is none {
        <g id="aim">
          if advice.last_strike(play.game, play.pile) is some(last) {
            <circle class="last-strike" cx={last.spot.x.round()} cy={last.spot.y.round()} r="44"/>
          }
          <StrikeMark strike={play.toss.strike()} clay={play.plate.clay}/>
        </g>
      }
      for mark in chalk { <Tag gap={mark.gap} at={mark.number_at}/> }
      if play.wreck is some(wreck) {
        <Cracks cracks={wreck.cracks} from={play.toss.strike().spot}/>
      } else {
        <use class="glimmer" href="#aim"/>
      }
    }
  </svg>
}

// Cracks run outward, except perhaps in their last step, so a growing circle uncovers them from
// start to end. It grows to the bench's own width, which is more than any plate's.
view Cracks(cracks: [List<Point>], from: Vector) {
  live lines = cracks.map(crack => paths.line(crack)).join("")

  <clipPath id="shock"><circle cx={from.x} cy={from.y} r={size * play.progress}/></clipPath>
  <path class="cracks" d={@lines} clip-path="url(#shock)"/>
}

view Shards(lying: [Traveler], apart: F64) {
  for traveler in lying {
    shard = traveler.shard
    <g
      class="leftover"
      transform={paths.posed(shard.silhouette.center, journey.scattered(shard, amount: apart))}
    >
      <ShardFace shard={shard} place={:bench} number={traveler.number}/>
    </g>
  }
}

view Flaw(at: Vector) {
  <g class="flaw" transform="translate({pair(at)})">
    <circle class="stress" r="135"/>
    <circle class="stress" r="95"/>
    <path class="chip" d="M-58-14L-30-26L-18-56L34-44L38-14L60 8L18 54L-8 36L-40 40Z"/>
    <path class="pit" d="M-30-4L-8-30L22-18L28 10L-6 20Z"/>
  </g>
}

view ChalkMarks(marks: [Chalk]) {
  live dots = marks.flat_map(mark => mark.dots).map(dot => paths.line([dot, dot])).join("")

  <path class="chalk-shadow" d={@dots}/>
  <path class="chalk" d={@dots}/>
}

// Where the stone will strike, and the way that each crack will set off. The spin moves it round
// the dotted ring.
view StrikeMark(strike: Strike, clay: Clay) {
  live starts = clay.headings(strike.force).map(heading => "M0 0L{pair(polar(230.0, heading))}")

  <circle class="orbit" r={strike.spot.length().round()}/>
  <g class="strike" transform="translate({pair(strike.spot)})">
    lines = if clay.can_be_struck_at(strike.spot) {
      @starts.join("")
    } else {
      "M-55-55L55 55M55-55L-55 55"
    }
    <path class="halo" d={lines}/>
    <path class="starts" d={lines}/>
  </g>
}

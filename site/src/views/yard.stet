// The toss, seen from the side. Plates are drawn far larger than the heights' scale would have it.
import math { pi }
import ../play
import ../rules/strike { Force }
import ../rules/toss { Toss, cm_per_force, lowest, units_per_mm }
import ../rules/vector { Vector, pair, xy }
import ../rules/wreck { Traveler }
import ./china { ShardFace, WholePlate }
import ./scenery { Courtyard, Hand, Stone }

const width = 640.0
const palm = xy(84.0, 196.0)
const stone = xy(452.0, 196.0)
const ground = 244.0
const scale_per_cm = 0.58
const plate_scale = 0.046

// A plate that lies flat is foreshortened by this much.
const flatness = 0.42

// Where the middle of the plate is, from 0 in the hand to 1 at the stone.
fn along_arc(toss: Toss, progress: F64) -> Vector {
  landing = stone + xy(F64(toss.reach) * units_per_mm * plate_scale, 0.0)
  rise = 4.0 * progress * (1.0 - progress) * F64(toss.height) * scale_per_cm
  palm + (landing - palm) * progress - xy(0.0, rise)
}

fn lying_flat(at: Vector, turn: F64) -> Text {
  "translate({pair(at)}) scale({plate_scale}) scale(1 {flatness}) rotate({turn.round_to(1)})"
}

// A drag that's under way, with where it began and the toss that it began from.
data Grip { pointer: Int, from: Vector, toss: Toss }

fn position(event: PointerEvent) -> Vector { xy(event.x, event.y) * (width / event.width) }

pub view Yard() {
  var grip: Grip? = none

  fn take_hold(event: PointerEvent) {
    if event.button != 0 or not play.can_aim { return }
    @grip = Grip { pointer: event.id, from: position(event), toss: play.toss }
  }

  fn drag(event: PointerEvent) {
    held = @grip else return
    if event.id != held.pointer { return }
    moved = position(event) - held.from
    arc = held.toss.adjusted(height: -moved.y / scale_per_cm, reach: moved.x)
    play.aim(Toss { ..play.toss, height: arc.height, reach: arc.reach })
  }

  <svg
    id="yard"
    viewBox="0 0 {width} 270"
    role="img"
    aria-label="The plate's arc, from your hand to the stone"
    on.pointerdown={take_hold(event)}
    on.pointermove={drag(event)}
    on.pointerup={@grip = none}
    on.pointercancel={@grip = none}
  >
    <Courtyard/>
    <HeightMarks/>
    <g transform="translate({pair(stone)})"><Stone/></g>
    <g transform="translate({pair(palm - xy(0.0, flick()))})"><Hand/></g>
    match play.phase {
      :aiming => {
        <Arc toss={play.toss}/>
        <Flyer at={palm} turn={0.0}/>
      }
      :flying => <Flyer
        at={along_arc(play.toss, play.progress)}
        turn={play.toss.turn() * play.progress}
      />
      :dropping => {
        fall = xy(0.0, (ground - stone.y) * min(1.0, 7.0 * play.progress))
        <Flyer at={along_arc(play.toss, 1.0) + fall} turn={play.toss.turn()}/>
      }
      :cracking | :parting => if play.wreck is some(wreck) {
        <Debris
          shards={wreck.fresh()}
          progress={if play.phase == :cracking { play.progress } else { 1.0 }}
        />
      }
      :fitting | :settled => {}
    }
  </svg>
}

// How far the hand has followed the plate up.
fn flick() -> F64 {
  if play.phase == :flying { 22.0 * (pi * min(1.0, 3.0 * play.progress)).sin() } else { 0.0 }
}

// Bands on the wall show how many cracks each height will start.
view HeightMarks() {
  for force in Force.all {
    band = F64(cm_per_force) * scale_per_cm
    top = stone.y - F64(lowest) * scale_per_cm - F64(Int(force) + 1) * band
    <g class="band" class.reached={force == play.toss.force()}>
      <rect y={top} width={width} height={band}/>
      <text x={width - 10.0} y={top + 19.0}>"{force.name} · {force.cracks} cracks"</text>
    </g>
  }
}

view Arc(toss: Toss) {
  live apex = along_arc(toss, 0.5)
  live landing = along_arc(toss, 1.0)
  live control = @apex * 2.0 - (palm + @landing) / 2.0

  <g class="landing" transform={lying_flat(@landing, toss.turn())}>
    <WholePlate plate={play.plate} place={:yard} number={1}/>
  </g>
  <path class="arc" d="M{pair(palm)}Q{pair(@control)} {pair(@landing)}"/>
  <circle class="point" cx={stone.x} cy={stone.y} r="3.5"/>
  <g class="handle" transform="translate({pair(@apex)})">
    <circle r="14"/>
    <path d="M-9 0H9M0-9V9M-6-3L-9 0L-6 3M6-3L9 0L6 3M-3-6L0-9L3-6M-3 6L0 9L3 6"/>
  </g>
}

// The shards hop away from the stone, and farther for a harder blow.
view Debris(shards: [Traveler], progress: F64) {
  live burst = 0.18 * F64(play.toss.force().cracks) * progress
  live drop = (ground - stone.y) * progress - 130.0 * progress * (1.0 - progress)

  <g transform={lying_flat(along_arc(play.toss, 1.0) + xy(0.0, @drop), play.toss.turn())}>
    for traveler in shards {
      away = traveler.shard.silhouette.center - play.toss.strike().spot
      <g transform="translate({pair(away * @burst)})">
        <ShardFace shard={traveler.shard} place={:yard} number={traveler.number}/>
      </g>
    }
  </g>
}

view Flyer(at: Vector, turn: F64) {
  <ellipse
    class="shadow"
    cx={at.x}
    cy={ground + 8.0}
    rx={14.0 + at.y / 8.0}
    ry={3.0 + at.y / 50.0}
  />
  <g class="flyer" transform={lying_flat(at, turn)}>
    <WholePlate plate={play.plate} place={:yard}/>
  </g>
}

// Plates and shards. They're drawn in a plate's own units, for a caller to scale and place.
import ../rules/outline { Point }
import ../rules/pattern { Pattern }
import ../rules/plate { Plate, Shard }
import ./paths

// Each piece of china has a clip path, whose id is made from its place and its number there.
pub type Place = shelf | yard | bench | air | wall

pub view WholePlate(plate: Plate, place: Place, number: Int = 0) {
  live rim = plate.clay.form.rim()
  live edge = paths.closed(@rim)

  <Glazed outline={@rim} pattern={plate.pattern} place={place} number={number}/>
  <path class="well" d={@edge} transform="scale(0.64)"/>
  <path class="gleam" d={@edge} transform="scale(0.93)" pathLength="100"/>
  <path class="lip" d={@edge}/>
}

pub view ShardFace(shard: Shard, place: Place, number: Int = 0) {
  <Glazed outline={shard.outline} pattern={shard.pattern} place={place} number={number}/>
  <path class="broken-edge" d={paths.closed(shard.outline)}/>
}

view Glazed(outline: [Point], pattern: Pattern, place: Place, number: Int = 0) {
  live edge = paths.closed(outline)

  <clipPath id="glaze-{Int(place)}-{number}"><path d={@edge}/></clipPath>
  <g class="glazed" clip-path="url(#glaze-{Int(place)}-{number})">
    <path d={@edge} fill={pattern.ground.color}/>
    for i, coat in pattern.coats key i {
      <path d={paths.painted(coat)} fill={coat.glaze.color}/>
    }
  </g>
}

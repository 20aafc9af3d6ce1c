import ../rules/vector { Vector, pair }

// A gap's number, which is the same in the mosaic and in the chalk on a plate.
pub view Tag(gap: Int, at: Vector) {
  <g class="tag" transform="translate({pair(at)})">
    <circle r="78"/>
    <text y="34">"{gap + 1}"</text>
  </g>
}

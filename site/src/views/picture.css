/* On a layer of its own, the picture isn't painted again as shards fly over it. */
.picture { display: block; width: 100%; will-change: transform }

.tiles, .contour { stroke: var(--grout); stroke-linejoin: round }
.tiles { stroke-width: 0.9; stroke-opacity: 0.55 }
.contour { fill: none; stroke-width: 1.8 }

.shade-0 { fill: none }
.shade-1 { fill: rgb(255 255 255 / 0.08) }
.shade-2 { fill: rgb(255 250 225 / 0.19) }
.shade-3 { fill: rgb(0 30 60 / 0.06) }
.shade-4 { fill: rgb(30 0 50 / 0.11) }

.well, .gleam, .lip, .broken-edge { fill: none; stroke-linejoin: round }
.well { stroke: rgb(40 20 10 / 0.1); stroke-width: 60 }
.lip { stroke: #efe3c8; stroke-width: 24 }
.broken-edge { stroke: #efe3c8; stroke-width: 10 }

.gleam {
  stroke: rgb(255 255 255 / 0.3);
  stroke-width: 36;
  stroke-linecap: round;
  stroke-dasharray: 11 2 1.5 85.5;
  stroke-dashoffset: -80;
}

/* A dark line under the white one keeps it visible over pearl. */
.shadow { fill: none; stroke: rgb(8 4 24 / 0.7); stroke-width: 25 }
.track { fill: none; stroke: white; stroke-width: 9 }

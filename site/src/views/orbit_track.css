/* A dark line under the white one keeps it visible over pearl. */
.shadow { fill: none; stroke: rgb(8 4 24 / 0.7); stroke-width: 25 }
.track { fill: none; stroke: white; stroke-width: 9 }
.destination .shadow { stroke-width: 33 }
.destination .track { stroke: var(--end); stroke-width: 17 }
.destination ellipse { stroke-dasharray: 30 42; stroke-linecap: round }
.passing { opacity: 0.45 }

.hub, .handle { fill: var(--chosen, white); stroke: #1a1233; stroke-width: 8; stroke-linejoin: round }
.handle { cursor: pointer }
.handle:hover { fill: var(--glow) }

.tail { fill: none; stroke: #ffc94d; stroke-linecap: round; stroke-linejoin: round; opacity: 0.6 }
.comet { fill: white; stroke: #c77700; stroke-width: 6 }

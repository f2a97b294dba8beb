.level { stroke: #ffffff12; stroke-width: 0.6 }
.legend { stroke: #ffffff55; stroke-width: 0.7 }
.bands { opacity: 0.88; stroke: #ffffff50; stroke-width: 0.4 }
.cycle-mark { stroke: #ffffff50; stroke-width: 0.7; stroke-dasharray: 2 3 }
.heard { fill: none; stroke: white; stroke-width: 1.1; stroke-linejoin: round }
.playhead { stroke: var(--glow); stroke-width: 1.6 }

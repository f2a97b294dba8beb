.glass { display: block; width: 100%; height: auto; clip-path: circle(50%) }
.seam { fill: none; stroke: rgb(10 6 32 / 0.28); stroke-width: 14; stroke-linejoin: round }

/* A gradient in an element that isn't displayed can't be used, so this only has no size. */
.lighting { position: absolute; width: 0; height: 0 }

.sample { width: 1.4rem; height: 1.4rem; filter: drop-shadow(0 0 1px #fff9) }

.stage { display: grid; place-items: center; container-type: size }

.slice {
  position: relative;
  width: 95cqmin;
  border-radius: 50%;
  box-shadow: 0 1.2cqmin 0 #ffffff24, 0 3cqmin 5cqmin #000a, 0 0 16cqmin #6b5cff38;
}

/* It has a layer of its own, so that the glass isn't painted again as the orbit moves. */
.surface {
  position: absolute;
  inset: 0;
  width: 100%;
  overflow: visible;
  border-radius: 50%;
  cursor: grab;
  touch-action: none;
  user-select: none;
  will-change: transform;
}

.surface:focus:not(:focus-visible) { outline: none }
.for-add_rods { cursor: crosshair }
.for-end { --chosen: var(--end) }
.dragging { cursor: grabbing }

.spoke { stroke: #ffffff55; stroke-width: 3; stroke-dasharray: 10 14 }
.selection { fill: none; stroke: white; stroke-width: 10; stroke-dasharray: 22 14; filter: drop-shadow(0 0 5px black) drop-shadow(0 0 3px black) }

.preview, .selection { pointer-events: none; clip-path: circle(1000px at 0 0) view-box }
.preview { opacity: 0 }
.surface:is(:hover, :focus-visible):not(.dragging) .preview { opacity: 0.7 }

/* A touch screen goes on hovering where it was last touched. */
@media (hover: none) {
  .preview { display: none }
}

@media (width < 64rem) {
  .stage { align-self: center; width: 100%; max-height: 80dvh; aspect-ratio: 1 }
}

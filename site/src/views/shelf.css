.shelf { display: flex; gap: 0.15rem; min-width: 0; padding: 0.3rem; overflow-x: auto; scrollbar-width: thin }

.piece {
  display: grid;
  flex: none;
  justify-items: center;
  gap: 0.25rem;
  min-width: 3.5rem;
  padding: 0.15rem 0;
  background: none;
  color: var(--muted-foreground);
  font-size: 0.72rem;
  line-height: 1.2;
}

.piece:hover, .piece[aria-pressed="true"] { color: var(--foreground) }

.disc { display: grid; place-items: center; width: 2.6rem; height: 2.6rem; border-radius: 50%; transition: scale 0.15s }
.piece:hover .disc { scale: 1.08 }
.piece[aria-pressed="true"] .disc { outline: 2px solid var(--glow); outline-offset: 1px }
.vacant { border: 1px dashed #ffffff55; font-size: 1rem }

/* A flower and its bin share one patch of color, so that it's plain which will go. */
.piece:has(+ .bin) { border-radius: 0.6rem 0 0 0.6rem; background: var(--secondary) }
.bin { flex: none; height: auto; margin: 0 0.25rem 0 -0.15rem; border-radius: 0 0.6rem 0.6rem 0; background: var(--secondary); color: var(--glow) }

@media (width < 700px) {
  .shelf { flex: 1 1 50%; order: 1 }
  .piece, .bin { order: 1 }
}

.shelf { display: flex; gap: 0.15rem; min-width: 0; padding: 0.3rem; overflow-x: auto; scrollbar-width: thin }

.piece {
  display: grid;
  flex: none;
  justify-items: center;
  gap: 0.25rem;
  min-width: 3.5rem;
  padding: 0.15rem 0;
  background: none;
  color: var(--muted-foreground);
  font-size: 0.72rem;
  line-height: 1.2;
}

.piece:hover, .piece[aria-pressed="true"] { color: var(--foreground) }

.disc { display: grid; place-items: center; width: 2.6rem; height: 2.6rem; border-radius: 50%; transition: scale 0.15s }
.piece:hover .disc { scale: 1.08 }
.piece[aria-pressed="true"] .disc { outline: 2px solid var(--glow); outline-offset: 1px }
.vacant { border: 1px dashed #ffffff55; font-size: 1rem }

@media (width < 700px) {
  .shelf { flex: 1 1 50%; order: 1 }
  .piece { order: 1 }
}

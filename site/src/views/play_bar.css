.play-bar { display: flex; align-items: center; gap: 0.3rem 0.5rem; font-size: 0.82rem }
p { flex: 1; margin: 0; text-align: center }
.pace { color: var(--muted-foreground); font-variant-numeric: tabular-nums }
.octave { display: flex; align-items: center; gap: 0.2rem; margin-left: auto; white-space: nowrap }
.tune { min-width: 8.2rem }
.hold { margin-left: 0.4rem; font-size: inherit }
.volume { display: flex; align-items: center; gap: 0.4rem }
.volume input { width: 6rem }

@media (width < 64rem) {
  .play-bar { flex-wrap: wrap }
  p { flex-basis: 100%; order: 1; font-size: 0.72rem }
}

/* Volume takes what's left of a row, which may be a row of its own. */
@media (width < 700px) {
  .octave { margin-left: 0 }
  .hold { margin-right: auto }
  .volume { flex: 1 0 auto }
  .volume input { flex: 1 0 auto }
}

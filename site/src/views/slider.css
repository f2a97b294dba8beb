.slider { grid-template-columns: 1fr auto; gap: 0.1rem; font-size: 0.82rem }
.reading { color: var(--muted-foreground); font-variant-numeric: tabular-nums; font-weight: 400 }
input { grid-column: 1 / -1; width: 100%; min-width: 0; margin: 0 }

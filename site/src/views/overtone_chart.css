section { --allowed: #a99bff; --canceled: #6c658c }

.slot { fill: #ffffff10 }
.bar { fill: var(--allowed) }
.canceled { fill: var(--canceled) }
text { fill: var(--muted-foreground); font-size: 10px; text-anchor: middle }
.pitch .bar, .pitch text { fill: var(--glow) }

.key { display: flex; flex-wrap: wrap; gap: 0 0.9rem; margin: 0; padding: 0; color: var(--muted-foreground); font-size: 0.72rem }
.key li { display: flex; align-items: center; gap: 0.35rem; margin: 0 }
.key li::before { content: ""; width: 6px; height: 11px; border-radius: 2px }
.for-pitch::before { background: var(--glow) }
.for-allowed::before { background: var(--allowed) }
.key .for-canceled::before { width: 4px; height: 4px; background: var(--canceled) }

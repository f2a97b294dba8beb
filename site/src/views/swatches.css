.swatches { display: grid; grid-template-columns: 1fr auto; gap: 0.3rem; font-size: 0.82rem; font-weight: 500 }
.reading { color: var(--muted-foreground); font-weight: 400 }
.beads { display: grid; grid-column: 1 / -1; grid-template-columns: repeat(8, minmax(0, 2.4rem)); gap: 0.4rem }

input {
  width: 100%;
  height: auto;
  aspect-ratio: 1;
  margin: 0;
  border: 1px solid #ffffff45;
  border-radius: 50%;
  appearance: none;
  background-image: radial-gradient(circle at 34% 28%, #ffffff8c, transparent 38%, #0000002e);
  cursor: pointer;
}

input::before, input::after { content: none }
input:checked { box-shadow: 0 0 0 2px var(--card), 0 0 0 4px white }
input:focus-visible { outline-offset: 5px }
.none { background: linear-gradient(135deg, transparent 46%, var(--muted-foreground) 47% 53%, transparent 54%) }

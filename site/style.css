@import "stet/look";

@palette { color: #f7ad26; gray: cool }

/* Glass looks best against the dark, so the page has no light theme. */
body {
  --background: #0e0b1a;
  --card: #181428;
  --popover: #201b35;
  --border: #2f2949;
  --muted: #241f3a;
  --muted-foreground: #aba4c6;
  --glow: #ffd98a;
  --well: #0b0915;
  --radius: 0.6rem;
  --font-serif: "Iowan Old Style", "Palatino Linotype", Palatino, Georgia, serif;
  background: var(--background);
}

.instrument {
  display: grid;
  grid-template: auto minmax(27rem, 1fr) auto / minmax(0, 1fr);
  gap: 0.7rem;
  height: 100dvh;
  padding: 0.5rem 1rem 0;
  background: radial-gradient(50rem 32rem at 46% 48%, #261c4b, transparent);
}

.instrument > header { display: flex; align-items: center }

.instrument > footer {
  position: sticky;
  bottom: 0;
  display: grid;
  gap: 0.45rem;
  padding: 0.2rem 0 0.6rem;
  background: var(--background);
}

.toolbar { display: flex; flex: none; gap: 0.15rem; margin-left: auto }

h1 { flex: none; margin: 0 auto 0 0; padding-right: 1rem; font: italic 500 1.9rem / 1 var(--font-serif) }

h1 small {
  display: block;
  margin-top: 0.3rem;
  color: var(--glow);
  font: 500 0.68rem var(--font-sans);
  letter-spacing: 0.42em;
  text-transform: uppercase;
}

main {
  display: grid;
  grid-template: "tools stage readouts" minmax(0, 1fr) / 17.5rem minmax(0, 1fr) clamp(20rem, 31vw, 36rem);
  gap: 1rem;
}

.tools, .readouts { display: grid; gap: 0.6rem; overflow-y: auto; scrollbar-width: thin }
.tools { grid-area: tools; grid-template: 1fr auto / minmax(0, 1fr) }
.readouts { grid-area: readouts }

[role="tablist"] { margin: 0 }
[role="tabpanel"] { display: grid; gap: 0.55rem; margin: 0; padding: 0.2rem 0 0 }
[role="tabpanel"] > * { margin: 0 }
.toasts { --toasts-inset: 5rem 1rem auto auto }

.panel {
  display: flex;
  flex-direction: column;
  gap: 0.45rem;
  padding: 0.7rem 0.85rem;
  border: 1px solid var(--border);
  border-radius: 0.9rem;
  background: var(--card);
}

.panel > header { display: flex; align-items: baseline; justify-content: space-between; gap: 0.5rem }
.panel h2 { flex: none; margin: 0; font: italic 500 1.1rem var(--font-serif) }
.panel p { margin: 0; color: var(--muted-foreground); font-size: 0.8rem }

.chart { width: 100%; height: auto; border-radius: 0.5rem; background: var(--well) }
.pair > button { margin-top: 0.25rem }
.pair { display: grid; grid-template-columns: 1fr 1fr; gap: 0.5rem 0.8rem }

.layers { gap: 0.25rem }
.layers > li { gap: 0; padding: 0; background: var(--well) }
.layer { display: grid; padding: 0.25rem; border-radius: 0.45rem; background: none }
.layer[aria-pressed="true"] { box-shadow: inset 0 0 0 2px var(--glow) }

@import "stet/look";

@palette { color: #f7ad26; gray: cool }

/* Glass looks best against the dark, so the page has no light theme. */
body {
  --background: #0e0b1a;
  --card: #181428;
  --popover: #201b35;
  --border: #2f2949;
  --muted: #241f3a;
  --secondary: #2a2445;
  --accent: #352e56;
  --muted-foreground: #aba4c6;
  --glow: #ffd98a;
  --end: #ff9bf0;
  --well: #0b0915;
  --radius: 0.6rem;
  --font-serif: "Iowan Old Style", "Palatino Linotype", Palatino, Georgia, serif;
  background: var(--background);
}

html { background: #0e0b1a }

.instrument {
  display: grid;
  grid-template: auto minmax(27rem, 1fr) auto / minmax(0, 1fr);
  gap: 0.7rem;
  height: 100dvh;
  padding: 0.5rem 1rem 0;
  background: radial-gradient(50rem 32rem at 46% 48%, #261c4b, transparent);
}

.instrument > header { display: flex; align-items: center }

.instrument > footer {
  display: grid;
  gap: 0.45rem;
  padding: 0.2rem 0 0.6rem;
}

.toolbar { display: flex; flex: none; gap: 0.15rem; margin-left: auto }

h1 { flex: none; margin: 0 auto 0 0; padding-right: 1rem; font: italic 500 1.9rem / 1 var(--font-serif) }

h1 small {
  display: block;
  margin-top: 0.3rem;
  color: var(--glow);
  font: 500 0.68rem var(--font-sans);
  letter-spacing: 0.42em;
  text-transform: uppercase;
}

main {
  display: grid;
  grid-template: "tools stage readouts" minmax(0, 1fr) / 17.5rem minmax(0, 1fr) clamp(20rem, 31vw, 36rem);
  gap: 1rem;
}

.middle { display: grid; grid-area: stage; grid-template: minmax(0, 1fr) auto / minmax(0, 1fr); gap: 0.3rem }
.tools, .readouts { display: grid; gap: 0.6rem; overflow-y: auto; scrollbar-width: thin }
.tools { grid-area: tools; grid-template: 1fr auto / minmax(0, 1fr) }
.readouts { grid-area: readouts; grid-template: minmax(9rem, 1fr) minmax(10rem, 1.12fr) auto / minmax(0, 1fr) }

[role="tablist"] { margin: 0 }
[role="tabpanel"] { display: grid; gap: 0.55rem; margin: 0; padding: 0.2rem 0 0 }
[role="tabpanel"] > * { margin: 0 }
.toasts { --toasts-inset: 5rem 1rem auto auto }

.panel {
  display: flex;
  flex-direction: column;
  gap: 0.45rem;
  padding: 0.7rem 0.85rem;
  border: 1px solid var(--border);
  border-radius: 0.9rem;
  background: var(--card);
}

.panel > header { display: flex; align-items: baseline; justify-content: space-between; gap: 0.5rem }
.panel h2 { flex: none; margin: 0; font: italic 500 1.1rem var(--font-serif) }
.panel p { margin: 0; color: var(--muted-foreground); font-size: 0.8rem }

.chart { flex: 1 1 5rem; width: 100%; min-height: 0; contain: size; border-radius: 0.5rem; background: var(--well) }
.pair > button { margin-top: 0.25rem }
.pair { display: grid; grid-template-columns: 1fr 1fr; gap: 0.5rem 0.8rem }

/* The Voice panel has a row of three and a row of two, which leaves the charts their height. */
.sliders { display: grid; grid-template-columns: repeat(6, 1fr); gap: 0.5rem 0.8rem }
.sliders > * { grid-column: span 3 }
.sliders > :nth-child(-n + 3) { grid-column: span 2 }

.layers { gap: 0.15rem }
.layers > li { gap: 0; padding: 0; background: var(--well) }

/* The handle that Sortable gives each rod is made slim, so that six fit in a row. */
.layers button:not(.layer) { width: 0.65rem; min-width: 0; padding: 0; background: none }
.layers button:not(.layer)::before { content: "⋮"; color: var(--muted-foreground) }

.layer { display: grid; min-width: 0; padding: 0.25rem 0.12rem; border-radius: 0.45rem; background: none }
.layer[aria-pressed="true"] { box-shadow: inset 0 0 0 2px var(--glow) }

/* On a wide screen the whole instrument scales with the window, so that it fits without scrolling. */
@media (width >= 64rem) {
  html { font-size: clamp(85%, min(2dvh, 1.25vw), 150%) }
}

/* A narrower page scrolls, and the keys stay at the bottom of the window. */
@media (width < 64rem) {
  html { scroll-padding-bottom: 13rem }
  .instrument { grid-template-rows: auto 1fr auto; height: auto; min-height: 100dvh }
  .instrument > footer { position: sticky; bottom: 0; z-index: 1; margin: 0 -1rem; padding: 0.5rem 0.6rem; background: var(--background) }
  main { grid-template: "tools stage" auto "readouts readouts" auto / 17.5rem minmax(0, 1fr) }
  .middle { grid-template-rows: auto auto; align-content: center }
  .tools, .readouts { overflow: visible }
  .readouts { grid-template: none / repeat(auto-fit, minmax(min(20rem, 100%), 1fr)) }
  .readouts > :last-child { grid-column: 1 / -1 }
  .chart { flex: none; contain: none }
}

@media (width < 700px) {
  html { scroll-padding-bottom: 15rem }
  .toasts { --toasts-inset: 8rem 1rem auto auto }
  .instrument > header { flex-wrap: wrap; row-gap: 0.4rem }
  h1 { flex-basis: calc(100% - 11.5rem); padding: 0; font-size: 1.5rem; white-space: nowrap }
  main { grid-template: "stage" auto "tools" auto "readouts" auto / minmax(0, 1fr); gap: 0.6rem }
  .sliders > :nth-child(-n + 2) { grid-column: span 3 }
  .sliders > :nth-child(3) { grid-column: span 6 }
}

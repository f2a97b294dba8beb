.help { width: 40rem; font-size: 0.88rem }
h2, h3 { font-family: var(--font-serif); font-style: italic; font-weight: 500; outline: none }
h2 { font-size: 1.6rem }
h3 { color: var(--glow); font-size: 1.1rem }

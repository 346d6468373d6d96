.guide { width: min(42rem, 100vw - 2rem); max-width: none; line-height: 1.5; }
h2 { font-family: var(--font-heading); font-size: 1.4rem; outline: none; }
h3 { margin: 0.9rem 0 0; font-size: 1rem; }
p, ul, pre { margin: 0.2rem 0 0; }

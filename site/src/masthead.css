.masthead { display: flex; flex-wrap: wrap; align-items: center; justify-content: space-between; gap: 0.6rem 1.5rem; }
hgroup { display: flex; flex-wrap: wrap; align-items: baseline; gap: 0 1rem; }
h1 { font-size: 1.75rem; letter-spacing: -0.01em; }
#lake { overflow-wrap: anywhere; }
.row { --gap: 0.25rem; }

/* It keeps room for its longest wording, so that the rulers don't move during a drag. */
#headline { flex-basis: 100%; --lines: 1; min-height: calc(var(--lines) * 1lh); margin: -0.3rem 0 0; overflow-wrap: anywhere; }

/* A plant's long name can push it onto one more line. */
#headline.long-name { min-height: calc((var(--lines) + 1) * 1lh); }

@media (width < 1200px) { #headline { --lines: 2; } }
@media (width < 640px) { #headline { --lines: 4; } }
@media (width < 370px) { #headline { --lines: 5; } }

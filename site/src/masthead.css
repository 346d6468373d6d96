.masthead { display: flex; flex-wrap: wrap; align-items: center; justify-content: space-between; gap: 0.6rem 1.5rem; }
hgroup { display: flex; flex-wrap: wrap; align-items: baseline; gap: 0 1rem; }
h1 { font-size: 1.75rem; letter-spacing: -0.01em; }
#lake { overflow-wrap: anywhere; }
.row { --gap: 0.25rem; }

/* It keeps room for its longest wording, so that the rulers don't move during a drag. */
#headline { flex-basis: 100%; min-height: 1lh; margin: -0.3rem 0 0; }

@media (width < 1200px) { #headline { min-height: 2lh; } }
@media (width < 640px) { #headline { min-height: 4lh; } }
@media (width < 370px) { #headline { min-height: 5lh; } }

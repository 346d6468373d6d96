.masthead { display: flex; flex-wrap: wrap; align-items: center; justify-content: space-between; gap: 0.6rem 1.5rem; }
hgroup { display: flex; flex-wrap: wrap; align-items: baseline; gap: 0 1rem; }
h1 { font-size: 1.75rem; letter-spacing: -0.01em; }
.row { --gap: 0.25rem; }

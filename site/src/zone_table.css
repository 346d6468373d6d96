.panel :global(:is(td, th)) { --row-background: var(--card); }

.letter { font-family: var(--font-heading); }
.zone-sparse { color: var(--sparse); font-size: 0.78rem; }
.base { white-space: nowrap; }

.leaders { display: grid; grid-template-columns: repeat(3, minmax(0, 11rem)); gap: 0.6rem; width: 100%; font-size: 0.8rem; }
.leaders i { display: block; height: 4px; margin-top: 1px; border-radius: 2px; }

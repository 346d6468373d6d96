.panel :global(:is(td, th)) { padding: 0.25rem 0.5rem; }

.letter { font-family: var(--font-heading); }
.zone-depths, .zone-ages, .zone-sparse, .base { white-space: nowrap; }
.zone-sparse { color: var(--sparse); font-size: 0.75rem; }
.base { font-size: 0.8rem; }

.leaders { display: flex; flex-wrap: wrap; gap: 0 0.6rem; font-size: 0.8rem; }
.leaders span { white-space: nowrap; }
.leaders i { display: inline-block; width: 0.5rem; height: 0.5rem; margin-right: 0.25rem; border-radius: 50%; }

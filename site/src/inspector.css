.summary { display: flex; justify-content: space-between; gap: 0.5rem; margin-bottom: 0.6rem; }
.facts { flex: 1; min-height: 8.6rem; }
.facts h2 { white-space: nowrap; }
.total { margin: 0.4rem 0 0; font-size: 0.85rem; font-weight: 600; }
.too-few { width: fit-content; margin: 0.2rem 0 0; padding: 0 0.4rem; border: 1px solid var(--sparse); border-radius: 4px; font-size: 0.8rem; font-weight: 600; }

.slide { min-width: 0; align-self: start; width: 45%; max-width: 11rem; border-radius: 50%; background: var(--paper); box-shadow: 0 0 0 1px var(--rule); }
.slide path { stroke-width: var(--dot); stroke-linecap: round; }
.slide .left-out { stroke: var(--rule); stroke-width: calc(var(--dot) / 2); }

.tally { columns: 2; column-gap: 4%; margin: 0; padding: 0; font-size: 0.74rem; font-variant-numeric: tabular-nums; }
/* A long name doesn't fit beside its figures in half the panel's width. */
.tally.long-names { columns: 1; }
@media screen { .tally-box { max-height: 26rem; overflow-y: auto; } }
.tally li { display: grid; grid-template-columns: 0.6rem 1fr auto minmax(3.2em, auto); align-items: center; margin: 0; line-height: 1.55; white-space: nowrap; break-inside: avoid; }
.tally .label { white-space: normal; overflow-wrap: anywhere; }
.tally i { width: 0.42rem; height: 0.42rem; border-radius: 50%; forced-color-adjust: none; }
.tally b { font-weight: 600; text-align: right; }
.tally .grains { padding-right: 0.15rem; color: var(--muted-foreground); }
.tally .left-out { color: var(--muted-foreground); }
.tally .left-out i { visibility: hidden; }

/* Its words couldn't be read over stripes at full strength. */
@media (forced-colors: active) { .too-few { --stripe: var(--faint-stripe); } }

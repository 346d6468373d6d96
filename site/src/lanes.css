/* It reaches into the panel's padding, to make room for a label at either end of the scale. */
.scroller { overflow-x: auto; margin-inline: -0.7rem; }
.lanes { --half-label: calc(var(--label-length) * 0.23rem); display: grid; gap: 4px; min-width: 37.4rem; padding: 0 max(1.5rem, var(--half-label)) 0.4rem 0.7rem; font-size: 0.85rem; outline: none; }
.lane { display: grid; grid-template-columns: 13rem minmax(0, 1fr); align-items: center; }
.present { margin-bottom: 0.3rem; }

.name { display: flex; align-items: center; gap: 0.5rem; height: 1.7rem; white-space: nowrap; }
.caption { color: var(--muted-foreground); font-size: 0.72rem; }

.dots { display: flex; gap: 2px; }
.dots i { width: 5px; height: 12px; border-radius: 2px; background: var(--muted); forced-color-adjust: none; }
.dots .has-whole { background: var(--color); }
.dots .has-part { background: linear-gradient(var(--muted) 50%, var(--color) 50%); }

.track { position: relative; height: 1.7rem; }
.track.bare { height: 1.2rem; }
.track > div { position: absolute; inset-block: 0; }
.track > .hatched { min-width: 1.5px; }
.track > span { position: absolute; top: 50%; display: flex; translate: -50% -50%; }

/* The gaps between a lane's stretches are its own boundaries. */
.stretch {
  container-type: inline-size;
  display: grid;
  place-items: center;
  border-inline: 1.5px solid transparent;
  border-radius: 6px;
  background: color-mix(in srgb, var(--primary) 17%, transparent) padding-box;
  font: 600 0.9rem/1 var(--font-heading);
}
.stretch:nth-child(even) { background-color: color-mix(in srgb, var(--primary) 30%, transparent); }
/* A zone that goes on beyond the selection ends square, so that it doesn't seem to end there. */
.cut-left { border-left: 0; border-top-left-radius: 0; border-bottom-left-radius: 0; }
.cut-right { border-right: 0; border-top-right-radius: 0; border-bottom-right-radius: 0; }
.present .stretch { background-color: var(--primary); color: var(--primary-foreground); }
.present .hatched { --stripe: color-mix(in srgb, var(--primary-foreground) 60%, transparent); }
@container (width < 0.75rem) { .stretch b { display: none; } }

.mark { display: grid; place-items: center; width: 1.05rem; height: 1.05rem; border-radius: 50%; background: var(--card); font-size: 0.7rem; font-weight: 600; line-height: 1; }
.mark :global(svg) { width: 0.72rem; height: 0.72rem; stroke-width: 3.5; }
.is-survives { background: var(--foreground); color: var(--card); }
.is-vanishes { color: var(--fragile); box-shadow: inset 0 0 0 1px; }
.is-cannot_be_judged { color: var(--muted-foreground); box-shadow: inset 0 0 0 1px var(--rule); }

/* A score starts at its marks' column, and drops to another row if its neighbor is in the way.
   --room is the widest score's percentage of the narrowest track that it's used for. */
.scores { --room: 4.25; display: grid; grid-template-columns: repeat(var(--columns), minmax(0, 1fr)); grid-auto-columns: 0; grid-auto-flow: dense; row-gap: 2px; min-height: 1.2rem; align-content: center; }
.scores > span { grid-column: var(--column) / span calc(var(--room) * var(--columns) / 100); justify-self: start; display: flex; translate: -50% 0; }

@media (width < 1260px) { .scores { --room: 6; } }
@media (width < 940px) { .scores { --room: 11.5; } }

@media (width < 640px) {
  .lanes { min-width: 0; padding-left: max(1.1rem, var(--half-label) - 0.3rem); }
  .lane { grid-template-columns: minmax(0, 1fr); }
  .track > span, .scores > span { scale: 0.82; }
}

/* A contrast theme takes away the zones' fill, so they're outlined, and hatched alike in every lane. */
@media screen and (forced-colors: active) {
  .stretch { border-block: 1px solid; }
  .present .hatched { --stripe: var(--sparse); }
}

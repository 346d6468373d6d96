.frame { display: grid; grid-template-columns: 1rem minmax(0, 1fr); max-width: 24rem; margin-inline: auto; }

.letters { position: relative; font: 600 0.72rem/0.55rem var(--font-heading); }
.letters span { container-type: size; position: absolute; inset-inline: 0; display: flex; align-items: center; }
@container (height < 0.55rem) { .letters b { display: none; } }

.grid { position: relative; aspect-ratio: 1; cursor: crosshair; }
.grid svg { display: block; width: 100%; height: 100%; }
.grid .hatched { position: absolute; top: 0; left: 0; width: 100%; height: 100%; min-width: 1px; min-height: 1px; pointer-events: none; }

.cells { shape-rendering: crispEdges; }
.block, .crosshair { fill: none; vector-effect: non-scaling-stroke; }
.block { stroke: #ffb938; stroke-width: 1.5; }
.crosshair { stroke: #e0345f; }

.ramp { display: flex; align-items: center; gap: 0.35rem; color: var(--muted-foreground); font-size: 0.7rem; }
.swatches { display: flex; }
.swatches i { width: 0.5rem; height: 0.6rem; forced-color-adjust: none; }

/* There's room for two lines, so that nothing below moves as the pointer does. */
#pair { min-height: 2lh; margin-top: 0.5rem; }

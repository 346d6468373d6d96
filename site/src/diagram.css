.frame {
  container-type: inline-size;
  --axis-width: max(4.1rem, var(--label-length) * 0.46rem + 0.9rem);
  --stack-width: calc(0.12 * max(45rem, 100cqw));
  --zones-width: 3.4rem;
  --tree-width: 4.6rem;

  /* At its narrowest, a column of 20% still keeps its name clear of the next. The grains, zones and
     tree take 13.6rem, with their gaps. */
  --plants-width: calc(var(--percent) * 0.032rem + var(--left-out) * 11px + var(--plants) * 5px);
  --least-width: max(45rem, var(--axis-width) + var(--stack-width) + var(--plants-width) + 13.6rem);
}

.scroller { overflow-x: auto; overflow-y: hidden; }

.diagram {
  position: relative;
  display: flex;
  gap: 5px;
  min-width: var(--least-width);
  font-size: 0.72rem;
  font-variant-numeric: tabular-nums;
  user-select: none;
}

.column {
  display: grid;
  grid-template: 1fr var(--plot) var(--foot) / minmax(0, 1fr);
  flex: none;
  min-width: 0;
}

.head {
  grid-area: 1 / 1;
  position: relative;
  display: flex;
  flex-direction: column;
  justify-content: end;
  padding-bottom: 0.4rem;
  color: var(--muted-foreground);
  line-height: 1.25;
  white-space: nowrap;
}
.head b { color: var(--foreground); font-size: 0.78rem; font-weight: 600; }

.plot { position: relative; width: 100%; height: 100%; }
.plot path { vector-effect: non-scaling-stroke; }

.foot {
  display: flex;
  justify-content: space-between;
  padding-top: 0.2rem;
  border-top: 1px solid var(--rule);
  color: var(--muted-foreground);
  font-size: 0.64rem;
}

.axis { width: calc(var(--axis-width) - 5px); }
.axis .head { align-items: end; padding-right: 0.5rem; }
.tick { position: absolute; right: 0; translate: 0 -50%; color: var(--muted-foreground); }
.tick::after { content: ""; display: inline-block; width: 4px; margin-left: 3px; border-top: 1px solid; vertical-align: middle; }

.stack-column { width: var(--stack-width); margin-right: 0.5rem; }

.plant { flex-basis: 0; transition: flex-grow 0.3s, flex-basis 0.3s; }
.plant .plot { box-shadow: -1px 0 var(--rule); }
.plant .foot { justify-content: end; }
.plant.left-out { flex-basis: 11px; }
.plant.left-out .plot { background: var(--muted); box-shadow: none; }

.slanted {
  position: absolute;
  bottom: -0.2rem;
  left: 0.3rem;
  z-index: 1;
  width: auto;
  min-height: 0;
  padding: 0 0.25rem;
  rotate: -68deg;
  transform-origin: 0 50%;
  font-size: 0.78rem;
  line-height: 1.1;
  color: var(--foreground);
  white-space: nowrap;
}
button.slanted { cursor: pointer; }
.slanted[aria-pressed="true"] { background: none; }
button.slanted:hover { text-decoration: underline; }
.left-out .slanted { color: var(--muted-foreground); text-decoration: line-through; }

.grains { width: 4rem; margin-left: auto; padding-left: 1.2rem; }
.enough { fill: var(--rule); }
.too-few { fill: var(--sparse); }
.minimum { stroke: var(--sparse); stroke-dasharray: 2 2; }

.overlay { position: absolute; inset: auto 0 var(--foot) var(--axis-width); height: var(--plot); }
.sparse { position: absolute; inset-inline: 0; min-height: 2px; }

.zones { width: var(--zones-width); }
.zone {
  container-type: size;
  position: absolute;
  inset-inline: 0;
  display: flex;
  align-items: center;
  padding-left: 0.35rem;
  background: color-mix(in srgb, var(--primary) 8%, transparent);
  font: 600 0.9rem/0.7rem var(--font-heading);
}
.zone:nth-child(even) { background: color-mix(in srgb, var(--primary) 18%, transparent); }
@container (height < 0.7rem) { .zone b { display: none; } }

.tree { width: var(--tree-width); }
.branches { fill: none; stroke: var(--muted-foreground); stroke-width: 0.8; }
.cut { stroke: var(--primary-text); stroke-dasharray: 3 3; }

.boundary {
  --half-line: 1px;
  position: absolute;
  inset-inline: 0 calc(var(--tree-width) + 5px);
  display: flex;
  justify-content: end;
  margin-top: calc(-1 * var(--half-line));
  border-top: var(--line);
}
.boundary.standing-unplaced { --half-line: 2px; }

/* On a narrow screen the scores stay in sight while the diagram scrolls. */
.boundary > span {
  position: sticky;
  right: 0;
  z-index: 1;
  display: flex;
  translate: 0 calc(-50% - var(--half-line) + var(--shift) * var(--plot) / 100);
  pointer-events: none;
}

#rare-line { grid-column: 1 / -1; color: var(--foreground); overflow-wrap: anywhere; }
#rare-line span { display: inline-block; }

.key-line { flex: none; width: 1.6rem; border-top: var(--line); }
.key-box { width: 1.6rem; height: 0.75rem; outline: 1px solid var(--stripe); }

/* The hint has no width while the diagram fits, and all of it once the diagram scrolls. */
.scroll-hint { container-type: inline-size; width: clamp(0px, (var(--least-width) - 100%) * 999, 100%); }
.scroll-hint p { display: none; margin: 0; color: var(--muted-foreground); font-size: 0.78rem; }
@container (width > 0) { .scroll-hint p { display: block; } }

/* Paper can't scroll, so the diagram is laid out at the width that it needs, and then shrunk to fit.
   It's first made taller by as much, so that it still lines up with the rulers. */
@media print {
  .frame {
    /* This divides one length by the other. */
    --fit: min(1, tan(atan2(100cqw, var(--least-width))));
    --tall-plot: calc(var(--plot) / var(--fit));
    --tall-foot: calc(var(--foot) / var(--fit));
  }

  /* Containing its size keeps it on one sheet, however tall it is before it's shrunk. */
  .scroller { position: relative; height: 100%; contain: size; overflow: visible; }
  .diagram {
    --plot: var(--tall-plot);
    --foot: var(--tall-foot);
    position: absolute;
    inset: auto 0 0;
    scale: var(--fit);
    transform-origin: bottom left;
  }

  .sparse { min-height: calc(2px / var(--fit)); background-size: calc(6px / var(--fit)) calc(6px / var(--fit)); }
  .boundary > span { position: static; }
  .scroll-hint { display: none; }
}

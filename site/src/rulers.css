.rulers {
  display: grid;
  grid-template:
    auto var(--plot) var(--foot)
    / max(2.9rem, 1.45rem + var(--depth-length) * 0.9ch) 1.6rem max(3.9rem, 1.45rem + var(--age-length) * 0.9ch);
  align-self: start;
  font-size: 0.68rem;
  font-variant-numeric: tabular-nums;
  color: var(--muted-foreground);
  user-select: none;
}

.head, .foot { grid-column: 1 / -1; display: flex; }
.head { grid-row: 1; flex-direction: column; justify-content: end; padding-bottom: 0.4rem; font-size: 0.72rem; line-height: 1.25; }
.head b { color: var(--foreground); font-size: 0.78rem; font-weight: 600; }
.foot { justify-content: space-between; padding-top: 0.4rem; }

.ruler { position: relative; cursor: crosshair; touch-action: none; }
.mud, .window { position: absolute; width: 1.1rem; }
.mud { height: 100%; border-radius: 3px; shape-rendering: crispEdges; }
.veil { fill: var(--card); opacity: 0.65; }
.tick { position: absolute; translate: 0 -50%; }
.by-depth .mud, .by-depth .window { right: 0; }
.by-depth .tick { right: 1.45rem; }
.by-age .tick { left: 1.45rem; }

.window {
  outline: 2px solid var(--primary-text);
  cursor: grab;
}
.window::before, .window::after {
  content: "";
  position: absolute;
  inset-inline: -4px;
  height: 6px;
  border-radius: 3px;
  background: var(--primary-text);
  forced-color-adjust: none;
  cursor: ns-resize;
}
.window::before { top: -4px; }
.window::after { bottom: -4px; }

.ribbon { position: relative; }
.ribbon svg { width: 100%; height: 100%; }
.band { fill: color-mix(in srgb, var(--primary) 16%, transparent); }
.ties { stroke: var(--foreground); vector-effect: non-scaling-stroke; }
.ribbon .dating { position: absolute; left: 50%; translate: -50% -50%; cursor: help; }

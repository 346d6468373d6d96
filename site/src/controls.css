.control { display: grid; gap: 0.35rem; align-content: start; }
.control-label { font-size: 0.78rem; font-weight: 500; color: var(--muted-foreground); }

/* The box shares the caption's line, since a row of its own would push the diagram down. */
.plants-head { display: flex; flex-wrap: wrap; gap: 0 1.4rem; }
.rare-box { display: flex; align-items: center; gap: 0.35rem; margin-block: -0.3rem; font-size: 0.78rem; font-weight: 500; }
.rare-box input { margin: 0; }

.groups { display: flex; flex-wrap: wrap; gap: 0.4rem; }

.group {
  display: inline-flex;
  align-items: center;
  gap: 0.45rem;
  width: auto;
  height: 2.15rem;
  padding: 0 0.7rem 0 0.45rem;
  border: 1px solid color-mix(in srgb, var(--color) 60%, transparent);
  border-radius: 2rem;
  background: color-mix(in srgb, var(--color) 14%, var(--card));
  font-weight: 500;
  white-space: nowrap;
  cursor: pointer;
}
.group:hover { border-color: var(--color); }
.group[aria-pressed="false"] { border-style: dashed; background: none; color: var(--muted-foreground); }

.check-mark {
  display: grid;
  place-items: center;
  width: 1.2rem;
  height: 1.2rem;
  border: 2px solid var(--color);
  border-radius: 50%;
  background: var(--color);
  color: white;
}
.check-mark :global(svg) { width: 0.8rem; height: 0.8rem; stroke-width: 3.5; }
.group[aria-pressed="false"] .check-mark { background: none; }

.control output { color: var(--foreground); font-variant-numeric: tabular-nums; }
.control > input[type="range"] { width: 9.2rem; height: 2.15rem; margin: 0; }
.control select, .segmented { height: 2.15rem; min-height: 0; }
.control select { padding-block: 0; background-color: var(--card); }

/* It keeps room for its longest wording, so that the rulers don't move during a drag. */
.depths { width: max(16rem, var(--length) * 0.39rem); max-width: 100%; }
.depths-row { display: grid; grid-template-columns: minmax(0, 1fr) auto; align-items: center; gap: 0.6rem; height: 2.15rem; }

/* The look gives a pressed button the theme's text for a highlight, which can't be read on a tint. */
@media (forced-colors: active) {
  .group { border-color: ButtonText; background: ButtonFace; color: ButtonText; }
  .check-mark { forced-color-adjust: none; background: ButtonText; color: ButtonFace; }
}

@import "stet/look";

@palette { color: #2f6b4f; gray: warm }

:root {
  --font-size: 14px;
  --font-heading: "Iowan Old Style", "Palatino Linotype", Palatino, Charter, Georgia, serif;
  --radius: 8px;

  --paper: light-dark(#f5f1e7, #161613);
  --rule: light-dark(#cfc8b8, #4a483f);
  --fragile: light-dark(#b3264a, #ff8fa9);
  --sparse: light-dark(#c2571a, #f0925a);
  --faint-stripe: color-mix(in srgb, var(--sparse) 38%, transparent);

  /* The rulers and the diagram stand side by side, and share these heights. */
  --head: 5rem;
  --plot: clamp(35rem, 100vh - 21.5rem, 50rem);
  --foot: 1.4rem;
}

body { background: var(--paper); }

main { display: grid; grid-template-columns: minmax(0, 1fr); gap: 0.9rem; max-width: 112rem; margin: 0 auto; padding: 1rem 1.4rem 2rem; }


.controls { display: flex; flex-wrap: wrap; gap: 0.8rem 1.1rem; }

.dashboard { display: grid; grid-template-columns: minmax(0, 1fr) clamp(19rem, 21vw, 26rem); gap: 0.9rem; }

.panel { min-width: 0; padding: 0.9rem 1rem; border: 1px solid var(--border); border-radius: 12px; background: var(--card); }

/* This marks samples with too few grains, wherever they're shown. */
.hatched {
  --stripe: var(--faint-stripe);
  background: repeating-linear-gradient(135deg, var(--stripe) 0 14%, transparent 14% 50%) 0 0 / 6px 6px;
}

/* A boundary's line shows how well it survives, by its dashes as well as its color. */
.standing-firm { --tone: var(--foreground); --line: 2px solid var(--tone); }
.standing-shaky { --tone: light-dark(#4f55a8, #a9aef5); --line: 2px dashed var(--tone); }
.standing-fragile { --tone: var(--fragile); --line: 2px dotted var(--tone); }
.standing-untried { --tone: var(--muted-foreground); --line: 1px solid var(--tone); }
.standing-unplaced { --tone: var(--sparse); --line: 4px double var(--tone); }

/* This marks a dated depth. */
.dating { width: 7px; height: 7px; rotate: 45deg; background: var(--foreground); }

.core-panel { display: grid; grid-template-columns: auto minmax(0, 1fr); gap: 0.3rem 0.4rem; align-content: start; padding-top: 0.3rem; }

.side-panels { display: grid; gap: 0.9rem; grid-template-rows: auto 1fr; }

.panel > header { display: flex; flex-wrap: wrap; align-items: center; justify-content: space-between; gap: 0.3rem 1rem; margin-bottom: 0.5rem; }
.panel h2 { margin: 0; font: 700 1.15rem/1.3 var(--font-heading); }
.note { margin: 0; color: var(--muted-foreground); font-size: 0.8rem; line-height: 1.35; }

.legend { grid-column: 1 / -1; display: flex; flex-wrap: wrap; gap: 0.2rem 1.2rem; margin: 0; padding: 0; list-style: none; color: var(--muted-foreground); font-size: 0.78rem; }
.legend li { display: flex; align-items: center; gap: 0.4rem; margin: 0; }

@media (width < 1260px) {
  :root { --plot: 30rem; }
  .dashboard { grid-template-columns: minmax(0, 1fr); }
  .side-panels { grid-template: auto / repeat(auto-fit, minmax(min(19rem, 100%), 1fr)); }
}

@media (width < 640px) {
  main { padding: 0.8rem 0.6rem; }
  .panel { padding-inline: 0.7rem; }
}

@media print {
  /* Many of the marks are backgrounds, which a browser would otherwise leave off the paper. */
  :root { print-color-adjust: exact; }

  /* With no color of its own, a sheet would be black in a dark contrast theme. */
  @page { background: white; }
  :root, body { background: white; }

  /* Where grids within grids run over several sheets, Chromium overlaps panels and splits rows. */
  main, .dashboard { display: block; padding: 0; }
  :is(main, .dashboard) > * + * { margin-top: 0.9rem; }
  .panel, .legend { break-inside: avoid; }
}

/* This leaves room on one sheet for the longest names. */
@media print and (orientation: portrait) { :root { --plot: 27rem; } }

/* A contrast theme takes away backgrounds, so a mark that's only a background has to keep its own. */
@media (forced-colors: active) {
  .hatched, .dating { forced-color-adjust: none; }
  .hatched { --stripe: var(--sparse); }
}

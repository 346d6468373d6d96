.probe { position: absolute; inset: 0; cursor: crosshair; }
.cursor, .swept { position: absolute; inset-inline: 0; pointer-events: none; }

.probe:hover .cursor, .probe:focus-visible .cursor { border-top: 1px solid var(--primary-text); }
.cursor::after {
  content: "";
  position: absolute;
  top: -5px;
  left: -5px;
  border: 5px solid transparent;
  border-left: 7px solid var(--foreground);
  forced-color-adjust: none;
}

.swept { border-block: 1px solid var(--primary-text); background: color-mix(in srgb, var(--primary) 18%, transparent); }

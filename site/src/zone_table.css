.panel :global(:is(td, th)) { --row-background: var(--card); }

.letter { font-family: var(--font-heading); }
.zone-sparse { color: var(--sparse); font-size: 0.78rem; }
.base { white-space: nowrap; }
.between { display: block; font-size: 0.78rem; white-space: normal; }

/* Each leading plant has room for an invented name and its figure. A longer name wraps. */
.leaders { display: grid; grid-template-columns: repeat(3, minmax(7rem, 11rem)); gap: 0.2rem 0.6rem; width: 100%; font-size: 0.8rem; }
.leaders span { white-space: normal; overflow-wrap: anywhere; }
.leaders i { display: block; height: 4px; margin-top: 1px; border-radius: 2px; forced-color-adjust: none; }

/* Between a laptop's width and the table's cards, and on paper, the longer cells take two lines. */
@media print, (768px < width < 1260px) {
  .panel :global(:is(td, th):not(:first-child, :last-child)) { padding-inline: 0.35rem; }
  .zone-ages { display: block; min-width: 6.6rem; white-space: normal; }
  .zone-sparse { display: block; }
}

/* Where three won't fit side by side, they go one above another. */
@media print, (width < 560px), (768px < width < 1100px) {
  .leaders { grid-template-columns: minmax(7rem, 11rem); padding-block: 0.25rem; }
}

@media print { .panel :global(tr) { break-inside: avoid; } }

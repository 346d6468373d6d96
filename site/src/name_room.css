/* The names are stood on end and hidden, so that the browser measures them in its own font. */
.name-room { grid-area: 1 / 1; width: 0; min-height: var(--head); overflow: hidden; }
.name-room::before {
  content: attr(data-names);
  display: block;
  padding-inline: 0.3rem;
  writing-mode: vertical-lr;
  text-orientation: sideways;
  white-space: pre;
  font-size: 0.78rem;
  font-weight: 500;
  visibility: hidden;
}

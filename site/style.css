@import "stet/look";

@palette { color: #14657f; gray: warm }

:root {
  --radius: 0.6rem;
  --background: var(--card);
  --storm: #10303d;
  --vest: #ffc247;
  --paper: light-dark(#f3f0e9, #0f0d0b);
  --broken: light-dark(#c62f21, #ff8172);
  --caution: light-dark(#a86400, #f3b84b);
  --mended: light-dark(#1b7d4b, #5fd095);
  --covered: light-dark(#1c5fc4, #7fb2ff);
  --timber: light-dark(#857a6b, #9a9388);
  --mono: ui-monospace, "Cascadia Mono", Menlo, Consolas, "Liberation Mono", monospace;
}

html, body { background: var(--paper) }

h1, h2, h3, p { margin: 0 }
h2 { font-size: 1.05rem }
h3 { font-size: 1rem }

/* The look's plain buttons are the color of this page's paper, so they need an edge. */
main button:not(.primary, .danger, .ghost, .link, .plain, [role], [aria-pressed], table *) {
  box-shadow: inset 0 0 0 1px color-mix(in srgb, var(--foreground) 16%, transparent);
}

.panel {
  display: flex;
  flex-direction: column;
  gap: 0.75rem;
  min-width: 0;
  padding: 1rem;
  border: 1px solid var(--border);
  border-radius: 0.8rem;
  background: var(--card);
  overflow-wrap: break-word;
}

.typed { font-family: var(--mono); font-size: 0.85rem }

/* Where a table's own widths don't fit, its columns share the room and wrap, so that the last one
   stays in sight. data_table sets those widths inline. On a phone its rows are cards instead. */
@media screen and (min-width: 40rem) {
  .order-sheet, .truck { container: jobs / inline-size }

  @container jobs (max-width: 52rem) {
    .panel table { table-layout: auto; min-width: 0 !important }
    .panel :is(col, th) { width: auto !important }
    .panel :is(th, td) { min-width: 0; padding-inline: 0.4rem }
    .panel td:not(:first-child) { white-space: normal }
  }
}

@media print {
  html, body { background: none }
  .screen-only { display: none !important }
}

@import "stet/look";

@palette { color: #14657f; gray: warm }

:root {
  --radius: 0.6rem;
  --storm: #10303d;
  --vest: #ffc247;
  --paper: light-dark(#f3f0e9, #101416);
  --broken: light-dark(#c62f21, #ff8172);
  --caution: light-dark(#a86400, #f3b84b);
  --mended: light-dark(#1b7d4b, #5fd095);
  --timber: light-dark(#857a6b, #9a9388);
  --mono: ui-monospace, "Cascadia Mono", Menlo, Consolas, "Liberation Mono", monospace;
}

html, body { background: var(--paper) }

h1, h2, h3, p { margin: 0 }
h2 { font-size: 1.05rem }
h3 { font-size: 1rem }

.panel {
  display: flex;
  flex-direction: column;
  gap: 0.75rem;
  min-width: 0;
  padding: 1rem;
  border: 1px solid var(--border);
  border-radius: 0.8rem;
  background: var(--card);
  overflow-wrap: break-word;
}

.typed { font-family: var(--mono); font-size: 0.85rem }

@media print {
  html, body { background: none }
  .screen-only { display: none !important }
}

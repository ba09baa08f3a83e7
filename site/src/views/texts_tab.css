.stages { display: grid; grid-template-columns: repeat(auto-fit, minmax(9.5rem, 1fr)); gap: 0.25rem 0; margin: 0; padding: 0 }

.stages li {
  display: grid;
  margin: 0;
  padding: 0.6rem 1rem 0.6rem 1.7rem;
  clip-path: polygon(0 0, calc(100% - 0.8rem) 0, 100% 50%, calc(100% - 0.8rem) 100%, 0 100%, 0.8rem 50%);
  color: #c3d8e0;
  background: #17495b;
  font-size: 0.8rem;
}

.stages strong { color: #fff; font-size: 1.1rem }
.stages li:last-child strong { color: var(--vest) }

input { width: 14rem }

.messages { overflow: clip; border: 1px solid var(--border); border-radius: 0.8rem; background: var(--card) }
.message { display: grid; gap: 0.45rem; padding: 0.7rem 1rem 0.9rem; box-shadow: 0 1px var(--border) }
.message h3 span { font-size: 0.85rem; font-weight: 400 }

.originals {
  display: grid;
  padding-inline-start: 0.6rem;
  border-inline-start: 2px solid var(--border);
  color: var(--muted-foreground);
  overflow-wrap: anywhere;
}

.queries { max-height: 44rem; margin: 0 -1rem -1rem; overflow-y: auto }

@media (max-width: 60rem) {
  .queries { max-height: 16rem }
}

.query { display: grid; gap: 0.45rem; padding: 0.8rem 1rem; border-top: 1px solid var(--border); overflow-wrap: anywhere }
.query .row { --gap: 0.35rem }
.query button { height: auto; white-space: normal; text-align: start }

h3 { font-size: 0.95rem }

blockquote {
  margin: 0;
  padding: 0.4rem 0.7rem 0.5rem;
  border: 0;
  border-radius: 0.8rem 0.8rem 0.8rem 0.15rem;
  color: inherit;
  background: var(--paper);
}

mark { padding: 0 0.2em; border-radius: 0.2em; color: var(--storm); background: var(--vest) }

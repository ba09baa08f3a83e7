.tick { display: flex; align-items: center; gap: 0.5rem; margin: 0; font-weight: inherit }
.tick :global(svg) { color: var(--covered) }

/* A table sets its poles to the right, but a phone's cards don't. */
@media (min-width: 40rem) {
  .tick strong { margin-inline-start: auto }
}

/* The sum stays in sight while the clerk ticks down a long line. */
.send-bar {
  position: sticky;
  top: 0.5rem;
  z-index: 5;
  display: flex;
  align-items: center;
  justify-content: space-between;
  gap: 1rem;
  padding: 0.6rem 1rem;
  border: 1px solid var(--vest);
  border-radius: 0.8rem;
  background: color-mix(in srgb, var(--vest) 16%, var(--card));
}

.send-bar button { flex: none }
.sum { font-weight: 600 }

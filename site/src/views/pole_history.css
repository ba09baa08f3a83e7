.portrait { width: 2.8rem }

.timeline { margin: 0; padding: 0 0 0 0.4rem }

li {
  position: relative;
  display: grid;
  gap: 0.25rem;
  margin: 0;
  padding: 0 0 1.25rem 1.1rem;
  border-left: 2px solid var(--border);
}

li:last-child { border-color: transparent }

li::before {
  content: "";
  position: absolute;
  top: 0.2rem;
  left: -7px;
  width: 12px;
  height: 12px;
  border-radius: 50%;
  background: var(--broken);
}

li.repair::before { background: var(--mended) }
li.trip::before { background: var(--covered) }

.typed { padding: 0.5rem 0.7rem; border-radius: 0.6rem; background: var(--paper); overflow-wrap: anywhere }

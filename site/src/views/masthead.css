header {
  color: #fff;
  background:
    repeating-linear-gradient(110deg, #ffffff08 0 1px, transparent 1px 18px),
    linear-gradient(100deg, var(--storm), #17495b);
}

.inner {
  display: flex;
  flex-wrap: wrap;
  align-items: center;
  justify-content: space-between;
  gap: 1rem 2rem;
  max-width: 90rem;
  margin-inline: auto;
  padding: 1.1rem clamp(0.75rem, 2vw, 1.5rem);
}

.title { display: grid; gap: 0.3rem }
.title p { color: #c3d8e0 }
h1 { font-size: 1.6rem; letter-spacing: -0.02em }

.load {
  display: flex;
  align-items: center;
  padding: 0.8rem 0;
  border-radius: 0.8rem;
  color: var(--storm);
  background: var(--vest);
}

h2 { display: grid; justify-items: center; font-size: 0.85rem; white-space: nowrap }
h2 :global(svg) { width: 2.2rem; height: 2.2rem }
h2, dl div { padding-inline: clamp(0.6rem, 2vw, 1.5rem) }

dl { display: flex; flex: 1; gap: 0; margin: 0 }
dl div { flex: auto; border-inline-start: 1px solid #10303d33 }
dt { color: inherit; font-size: 0.85rem; font-weight: 600 }
dd { margin: 0; font-size: clamp(1.6rem, 4vw, 2.6rem); font-weight: 800; line-height: 1.1; white-space: nowrap }
dd small { color: inherit; font-size: 0.5em }

@media (max-width: 60rem) {
  .load { flex: 1 1 100% }
}

main {
  display: grid;
  grid-template-columns: minmax(0, 1fr);
  align-items: start;
  gap: 1.25rem;
  max-width: 90rem;
  margin-inline: auto;
  padding: 1.25rem clamp(0.75rem, 2vw, 1.5rem) 3rem;
}

@media screen and (min-width: 60rem) {
  main { grid-template-columns: 23rem minmax(0, 1fr) }
}

.bar { display: flex; flex-wrap: wrap-reverse; align-items: center; justify-content: end; gap: 0.5rem }
.bar :global([role="tablist"]) { flex: 1 1 auto; flex-wrap: wrap; row-gap: 0; min-width: 0 }
.stack :global([role="tabpanel"]) { padding: 0; margin: 0 }

/* Where the six tabs may not fit in one row, they make two rows of three. */
@media (max-width: 30rem) {
  .bar :global([role="tablist"]) { display: grid; grid-template-columns: repeat(3, 1fr); flex-basis: 100% }
}

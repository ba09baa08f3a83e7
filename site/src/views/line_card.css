.line { gap: 0.4rem; padding-bottom: 0.6rem }

.poles { display: grid; grid-template-columns: repeat(auto-fill, minmax(max(2.3rem, 4.7%), 1fr)); row-gap: 0.5rem }

.spot {
  display: block;
  min-width: 0;
  padding: 0 0 0.15rem;
  border-radius: 0.4rem;
  color: var(--muted-foreground);
  font-size: 0.75rem;
  text-align: center;
}

.damaged { color: var(--foreground); font-weight: 700 }
.spot:hover { background: var(--paper) }

.legend { display: flex; flex-wrap: wrap; justify-content: center; gap: 0.25rem 1.5rem; margin: 0; padding: 0 }
.legend li { display: flex; align-items: center; gap: 0.4rem; margin: 0; color: var(--muted-foreground); font-size: 0.85rem }
.legend span { width: 1.4rem }

.hint { text-align: center }

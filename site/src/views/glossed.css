.glossed { display: flex; flex-wrap: wrap; align-items: start; gap: 0.3rem 0.55rem }

.token { display: grid; justify-items: center; line-height: 1.35; overflow-wrap: anywhere }
.token small { color: var(--muted-foreground); font-size: 0.72rem; font-style: italic }

.place { color: var(--primary-text) }
.damage { color: var(--broken) }
.repair { color: var(--mended) }
:is(.place, .damage, .repair) .typed { font-weight: 700 }
.unknown .typed { text-decoration: underline wavy var(--caution) }

.findings { display: flex; flex-wrap: wrap; gap: 0.3rem; margin: 0; padding: 0 }
.findings li { height: auto; margin: 0; white-space: normal }

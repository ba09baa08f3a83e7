.replay { gap: 0.6rem; padding-block: 0.75rem }
.rewound { border-color: var(--vest); box-shadow: 0 0 0 2px var(--vest) }

.controls { display: flex; align-items: center; gap: 0.75rem }
.controls input { flex: 1; min-width: 0 }
.controls button { flex: none; min-width: 6rem }

.caption { display: flex; flex-wrap: wrap; align-items: start; gap: 0.25rem 1rem; min-height: 2.6rem }
.when { display: grid; min-width: 10rem }

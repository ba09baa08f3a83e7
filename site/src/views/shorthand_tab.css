ul, dl, dd { margin: 0 }
ul { display: grid; gap: 0.35rem }

form { display: flex; flex-flow: row wrap; align-items: end; gap: 0.75rem }
form button { align-self: end }
label { flex: 1 1 10rem }

.taught { padding: 0 }
.taught:not(:has(li)) { display: none }

dl { display: grid; grid-template-columns: fit-content(30%) minmax(0, 1fr); gap: 0.5rem 1.25rem }
dt { color: inherit; font-weight: 600 }

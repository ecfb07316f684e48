h2, p, ul { margin: 0 }
li > div { display: flex; flex-wrap: wrap; align-items: baseline; gap: 0 0.6rem; overflow-wrap: anywhere }
.number { min-width: 5.5rem; text-align: end; white-space: nowrap }

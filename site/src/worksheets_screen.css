.worksheets {
  display: grid;
  grid-template-columns: repeat(auto-fill, minmax(min(100%, 19rem), 1fr));
  gap: 1.25rem;
  padding: 0;
  list-style: none;
}

.card { display: grid; gap: 0.25rem; margin: 0; overflow-wrap: anywhere }

/* The title's link covers the whole card. */
.card { position: relative }
.card:hover { border-color: var(--ring) }
h2 a { color: inherit; text-decoration: none }
h2 a::after { content: ""; position: absolute; inset: 0 }

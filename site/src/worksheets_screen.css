.worksheets {
  display: grid;
  grid-template-columns: repeat(auto-fill, minmax(min(100%, 19rem), 1fr));
  gap: 1.25rem;
  padding: 0;
  list-style: none;
}

.card {
  position: relative;
  display: grid;
  align-content: start;
  gap: 0.25rem;
  margin: 0;
  padding: 0.9rem;
  overflow-wrap: anywhere;
}

.card:hover { border-color: var(--ring) }
.card :is(h2, p) { margin: 0 }
.ends { display: flex; align-items: baseline; justify-content: space-between; gap: 0.75rem }
.ends > :global(:last-child) { flex: none }

/* The title's link covers the whole card. */
h2 a { color: inherit; text-decoration: none }
h2 a::after { content: ""; position: absolute; inset: 0 }

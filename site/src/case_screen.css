.review {
  display: grid;
  grid-template-columns: repeat(auto-fit, minmax(min(100%, 22rem), 1fr));
  gap: 1rem 2.5rem;
  align-items: start;
}

.review form { gap: 0.6rem }
h2 { margin: 0; overflow-wrap: anywhere }
h3 { margin: 0; font-size: 1rem }
.changes { margin: 0.25rem 0 0; padding-inline-start: 1.2rem; overflow-wrap: anywhere }

@media print {
  .review form { display: none }
}

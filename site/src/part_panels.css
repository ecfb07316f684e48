.panel {
  display: grid;
  gap: 0.6rem;
  padding: 0.6rem 1rem 0.8rem;
  border: 2px solid var(--ring);
  border-radius: var(--radius);
  overflow-wrap: anywhere;
  scroll-margin: 16rem 0 5rem; /* This keeps some of the drawing, or the verdict, in sight. */
}

.panel > button { justify-self: start; margin-inline-start: -0.5rem }
header { display: flex; align-items: center; justify-content: space-between; gap: 0.5rem }
h2, p { margin: 0 }
p { font-size: 0.925rem }
.fields { display: grid; grid-template-columns: repeat(2, minmax(0, 1fr)); gap: 0.6rem }
.fields :is(input, select) { width: 100%; min-width: 0 }

@media print {
  .panel { display: none }
}

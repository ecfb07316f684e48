.desk {
  display: grid;
  grid-template-columns: minmax(0, 1fr) 21rem;
  gap: 1.25rem;
  align-items: start;
}

.board, aside { display: grid; gap: 0.75rem }

@media (width < 60rem) {
  .desk { grid-template-columns: minmax(0, 1fr) }
}

.trial { flex-wrap: wrap; align-items: start; overflow-wrap: anywhere; scroll-margin: 5rem }
.trial > div { flex: 1 1 16rem }
.trial ul { margin: 0.25rem 0 0; padding-inline-start: 1.2rem; color: var(--foreground) }
.trial button { border: 1px solid var(--input); background: var(--card) }

@media print {
  .trial button { display: none }
}

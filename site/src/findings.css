h2, h3, p, ul, ol { margin: 0 }
h3 { display: flex; align-items: center; gap: 0.4rem; font-size: 1rem }
ul, ol { display: grid; gap: 0.35rem; padding-inline-start: 1.2rem }
li { margin: 0 }

.finding {
  display: grid;
  gap: 0.45rem;
  padding: 0.8rem 1rem;
  border: 1px solid var(--border);
  border-radius: var(--radius);
  font-size: 0.925rem;
  overflow-wrap: anywhere;
  break-inside: avoid;
}

.bottleneck strong { display: block; color: var(--destructive) }
.critical-door strong { color: var(--critical) }
.critical-door button { font: inherit; text-align: start; white-space: normal }
.doors { display: flex; flex-wrap: wrap; gap: 0.4rem }
.doors:empty { display: none }
.doors button { white-space: normal }
.advice { border-color: transparent; background: var(--muted) }
.advice button { border: 1px solid var(--input); background: var(--card) }
.exit { max-width: none; display: grid; grid-template-columns: 1fr auto; column-gap: 1rem }
.exit button { justify-self: start; text-align: start; white-space: normal }
.exit span { white-space: nowrap }
.exit small { grid-column: 1 / -1; text-align: end }

.verdict {
  --tone: var(--muted-foreground);
  position: relative;
  display: flex;
  flex-wrap: wrap;
  align-items: center;
  gap: 0.5rem 0.75rem;
  padding: 0.75rem 1.25rem 1rem;
  overflow: hidden;
  border-radius: var(--radius);
  background: var(--secondary);
  color: var(--tone);
}

.passes { --tone: var(--success); background: var(--success-soft) }
.fails { --tone: var(--destructive); background: var(--destructive-soft) }
.verdict > :global(svg) { width: 1.75rem; height: 1.75rem }
h2 { flex: 1 1 14rem; margin: 0; color: inherit; font-size: 1.4rem }
h2:has(+ p) { flex-basis: calc(100% - 2.5rem) }
p { flex: 1 1 16rem; max-width: none; margin: 0; color: var(--foreground); overflow-wrap: anywhere }
.status { white-space: normal }
dl { display: flex; gap: 2rem; margin: 0 }
dt { color: var(--muted-foreground); font-size: 0.8rem; font-weight: 400 }
dd { margin: 0; color: var(--foreground); font-size: 1.3rem; font-weight: 600; line-height: 1.2 }

/* The strip along the bottom is green for those who get out, and red for the rest. */
.bar, .fails::before { position: absolute; inset: auto auto 0 0; height: 5px }
.bar { background: var(--success-mark); transition: width 0.3s }
.fails::before { content: ""; width: 100%; background: var(--destructive-fill) }

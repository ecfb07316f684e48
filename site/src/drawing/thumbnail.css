svg {
  display: block;
  width: 100%;
  height: 10.5rem;
  margin-bottom: 0.5rem;
  border-radius: var(--radius);
  background: var(--muted);
}

.small-room { fill: var(--card); stroke: var(--muted-foreground); stroke-width: 6 }
.crowded { fill: var(--destructive-soft) }
circle { fill: var(--success-mark); stroke: var(--card); stroke-width: 5 }
circle.warning { fill: var(--warning-mark) }
circle.danger { fill: var(--destructive-fill) }
circle.critical { fill: var(--critical) }

.door, .link-line {
  --edge: var(--success-mark);
  --face: var(--card);
  --ink: var(--foreground);
  cursor: pointer;
  outline: none;
}

:is(.door, .link-line).warning { --edge: var(--warning-mark); --face: var(--warning-soft) }
:is(.door, .link-line).critical { --edge: var(--critical); --face: var(--critical-soft) }

:is(.door, .link-line).danger {
  --edge: var(--destructive-fill);
  --face: var(--destructive-fill);
  --ink: var(--destructive-foreground);
}

rect { fill: var(--face); stroke: var(--edge); stroke-width: 2 }
.door:hover rect { stroke-width: 4 }

.door[aria-pressed=true] rect, .door:focus-visible rect {
  stroke: var(--foreground);
  stroke-width: 4;
}

.door .tag rect.outline { stroke: var(--edge); stroke-width: 2 }
.arrow { fill: var(--edge) }
.link-line { fill: none; stroke: var(--edge); stroke-width: 2.5; stroke-dasharray: 6 5 }

text { fill: var(--ink); text-anchor: middle; dominant-baseline: central }
.number-line { font-size: 10.5px }
.load { font-size: 13px; font-weight: 700 }

.room { cursor: pointer; outline: none }

.walls {
  fill: var(--card);
  stroke: color-mix(in oklab, var(--foreground) 80%, var(--card));
  stroke-width: 4;
}

.crowded .walls { fill: var(--destructive-soft) }
.shaded .walls { fill: var(--critical-soft) }

.highlight { fill: none; stroke-width: 3 }
.room:hover .highlight { stroke: var(--accent) }
.room[aria-pressed=true] .highlight, .room:focus-visible .highlight { stroke: var(--ring) }
.room:focus-visible .highlight { stroke-dasharray: 8 4 }

text { text-anchor: middle; dominant-baseline: central }
.name { fill: var(--foreground); font-size: 15px; font-weight: 600 }
.count { fill: var(--muted-foreground); font-size: 14px }
.crowded .count { fill: var(--destructive); font-weight: 600 }

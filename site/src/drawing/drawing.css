.drawing {
  border: 1px solid var(--border);
  border-radius: var(--radius);
  background: var(--muted);
  overflow: hidden;
}

svg { display: block; width: 100%; height: auto; user-select: none }
pattern path { fill: none; stroke: var(--border) }
.blank { fill: var(--muted-foreground); font-size: 20px; text-anchor: middle }

/* On a phone the zoom buttons would cover a corner of the plan, so they get a strip below it. */
@media (width < 40rem) {
  svg { padding-bottom: 2rem }
}

/* Paper gets the whole floor, and the zoom itself is left as it is. It's set on the element, so
   overriding it takes !important, and its glide would otherwise be printed halfway. */
@media print {
  .drawing :global(:is(.zoomable-fit, .zoomable-picture)) {
    scale: none !important;
    translate: none !important;
    transition: none !important;
  }
}

.editable :global(.room) { cursor: grab }
.holds-touches { touch-action: none }
.corner { fill: var(--ring); stroke: var(--card); stroke-width: 3; cursor: nwse-resize }

.preview {
  fill: var(--ring);
  fill-opacity: 0.2;
  stroke: var(--ring);
  stroke-width: 3;
  stroke-dasharray: 8 5;
  pointer-events: none;
}

.preview.blocked { fill: var(--destructive); stroke: var(--destructive) }

.legend {
  display: flex;
  flex-wrap: wrap;
  gap: 0.25rem 1.25rem;
  margin: 0;
  padding: 0;
  list-style: none;
}

.legend li {
  display: flex;
  align-items: center;
  gap: 0.4rem;
  margin: 0;
  color: var(--muted-foreground);
  font-size: 0.8rem;
}

.swatch { width: 1.1rem; height: 0.8rem; border: 1.5px solid; border-radius: 3px }

.swatch.crowded {
  border-color: var(--foreground);
  border-radius: 0;
  background: var(--destructive-soft);
}

.swatch.limiting { border-color: var(--destructive-fill); background: var(--destructive-fill) }
.swatch.full { border-color: var(--warning-mark); background: var(--warning-soft) }
.swatch.critical { border: 3px double var(--critical); border-radius: 0; background: var(--critical-soft) }
.swatch.shaded { border-color: var(--foreground); border-radius: 0; background: var(--critical-soft) }

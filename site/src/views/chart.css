.chart {
  display: grid;
  grid-template: minmax(164px, 1fr) auto / 22px minmax(0, 1fr);
  flex: 1;
  gap: 7px 6px;
  color: var(--faint);
  font-size: 11px;
}

svg { width: 100%; height: 0; min-height: 100%; border-radius: 4px; background: var(--well) }
svg :global(path) { vector-effect: non-scaling-stroke }

.y-axis, .x-axis { display: flex; justify-content: space-between; line-height: 12px; white-space: nowrap }
.y-axis { flex-direction: column; margin-block: -6px; text-align: end }
.x-axis { grid-column: 2; margin-inline: -13px }

.grid { stroke: var(--edge) }
.stop { fill: var(--alarm); opacity: 0.2 }
.now { stroke: white; stroke-dasharray: 3 3; pointer-events: none }

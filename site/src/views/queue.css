figure { margin: 0 }

figcaption {
  display: flex;
  justify-content: space-between;
  gap: 8px;
  margin: 0 0 4px;
  color: var(--faint);
  font-size: 12.5px;
}

.headcount { color: var(--foreground); font-variant-numeric: tabular-nums }

svg { display: block; width: 100%; border-radius: 8px; background: var(--well) }
.rail { stroke: var(--edge); stroke-width: 1.5; stroke-linecap: round }
.ring { fill: #ffffff50; stroke: white; stroke-width: 2 }
.party { fill: var(--tint) }

@media (prefers-reduced-motion: no-preference) {
  .party { transition: translate var(--shuffle) ease-in-out }
}

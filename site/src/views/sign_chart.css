.within { --tint: #2f8fc4 }
.over { --tint: var(--alarm) }
.waiting { --tint: #4c5b7f }
.waited { fill: var(--tint) }

.posted { --tint: white; fill: none; stroke: white; stroke-width: 1.75; stroke-linejoin: round; pointer-events: none }
.legend li.posted::before { width: 14px; height: 2px }

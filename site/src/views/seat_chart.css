.free-seats { --tint: var(--good) }
.piece { fill: var(--tint) }

/* Planned seats keep their full color, since dimming turns it to mud on this background. */
.stripe { fill: var(--well) }
.legend li.planned::before { background: repeating-linear-gradient(135deg, var(--tint) 0 2.6px, var(--well) 0 4px) }

.free-seats { --tint: var(--good) }
.piece { fill: var(--tint) }
.planned { opacity: 0.5 }

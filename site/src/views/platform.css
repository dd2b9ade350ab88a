figure { justify-self: center; width: 100%; max-width: 230px; margin: 0 }
svg { display: block; width: 100% }
figcaption { margin-top: 4px; text-align: center; text-wrap: balance; font-variant-numeric: tabular-nums }

.held svg { opacity: 0.35 }
.rails { stroke: var(--edge); stroke-width: 5 }
.nose { fill: #e5484d }
.car { fill: #27334f; stroke: #43537a }
.seat { fill: var(--well) }
.riders path { stroke: var(--tint); stroke-linecap: round }
.bench { stroke-width: 27 }
.link { stroke-width: 11 }
.yours :global(.rider) { fill: white }
.rider { fill: color-mix(in srgb, var(--tint) 30%, #0a0f1c) }

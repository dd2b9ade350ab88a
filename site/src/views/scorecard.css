.totals { display: grid; grid-template-columns: repeat(auto-fit, minmax(120px, 1fr)); gap: 12px; margin: 0 }
dt, dd, p { margin: 0 }
.figure { color: var(--tint, inherit); font-size: 24px; font-weight: 700; line-height: 1.25; font-variant-numeric: tabular-nums }

.honesty { display: grid; gap: 8px }
.shares { display: flex; overflow: hidden; height: 12px; border-radius: 6px }
.shares div { background: var(--tint) }
.shorter { --tint: #6f80a8 }
.fair { --tint: var(--good) }
.longer { --tint: var(--alarm) }

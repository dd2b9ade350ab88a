.totals-frame { container-type: inline-size; margin: 0 }
.totals { display: grid; grid-template-columns: repeat(auto-fit, minmax(120px, 1fr)); gap: 12px; margin: 0 }

/* Where four totals fit a row but not all seven, they go four and three, so that none is alone. */
@container (516px <= width < 912px) {
  .totals { grid-template-columns: repeat(4, 1fr) }
}

dt, dd, p { margin: 0 }
.figure { color: var(--tint, inherit); font-size: 24px; font-weight: 700; line-height: 1.25; font-variant-numeric: tabular-nums }

.honesty { display: grid; gap: 8px }
.shares { display: flex; overflow: hidden; height: 12px; border-radius: 6px }
.shares div { background: var(--tint) }
.shorter { --tint: #6f80a8 }
.fair { --tint: var(--good) }
.longer { --tint: var(--alarm) }

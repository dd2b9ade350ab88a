header {
  position: sticky;
  top: 0;
  z-index: 5;
  display: flex;
  flex-wrap: wrap;
  align-items: center;
  gap: 8px 18px;
  padding-block: 10px;
  background: var(--page);
}

h1, p { margin: 0 }
h1 { font-size: 20px; line-height: 1.15 }

.name { display: flex; align-items: center; gap: 10px; margin-inline-end: auto }
.name :global(svg) { width: 32px; height: 32px; color: var(--return) }
.clock { font: 700 28px var(--font-lamps) }
.transport { display: flex; flex-wrap: wrap; align-items: center; gap: 6px }
.play { min-width: 90px }

@media (max-width: 700px) {
  header { position: static; column-gap: 8px }
  .clock { font-size: 22px }
  .transport { width: 100% }
  .transport > * { flex: auto }
  .ghost { background: var(--muted) }
  .segmented button { flex: 1 }
}

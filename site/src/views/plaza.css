.plaza {
  display: grid;
  grid-template-columns: minmax(0, 440fr) minmax(0, 190fr) minmax(0, 330fr);
  gap: 16px;
  padding: 14px 16px 16px;
}

/* A party takes a little under one simulated minute to shuffle forward. */
.speed-slow { --shuffle: 800ms }
.speed-brisk { --shuffle: 220ms }
.speed-fast { --shuffle: 0s }

.entrance { display: flex; flex-direction: column; gap: 6px; container-type: inline-size }

.board {
  display: flex;
  align-items: center;
  justify-content: space-between;
  gap: 8px;
  height: 52px;
  margin: 0 0 2px;
  padding-inline: 14px;
  border: 1px solid color-mix(in srgb, var(--tint) 45%, black);
  border-radius: 8px;
  background: radial-gradient(#ffffff12 1px, transparent 1.2px) 0 0 / 4px 4px, #05070c;
}

.board span { font-size: 11.5px; font-weight: 700; line-height: 1.2; letter-spacing: 0.07em; text-transform: uppercase }

.board strong {
  color: var(--tint);
  font: 700 clamp(15px, 7.2cqi, 32px) var(--font-lamps);
  text-shadow: 0 0 14px color-mix(in srgb, var(--tint) 70%, transparent);
  white-space: nowrap;
}

@media (max-width: 700px) {
  .plaza { grid-template-columns: minmax(0, 190fr) minmax(0, 330fr); gap: 12px 6px; padding: 12px }
  #walk-up { grid-column: 1 / -1 }
  .board { padding-inline: 10px }
}

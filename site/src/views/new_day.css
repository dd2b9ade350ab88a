.roomy { display: grid; gap: 16px; width: min(780px, 100vw - 24px); max-width: none }
.roomy :global(h2), h3, p, footer { margin: 0 }
h3 { padding-top: 16px; border-top: 1px solid var(--edge) }
p { margin-top: -10px }
footer { display: flex; justify-content: end }

.crowds { display: grid; grid-template-columns: repeat(auto-fit, minmax(180px, 1fr)); gap: 10px; margin: 0 }

.crowd {
  display: grid;
  align-content: start;
  gap: 2px;
  padding: 12px 14px;
  border: 1px solid var(--edge);
  border-radius: 10px;
  background: var(--well);
  text-align: start;
}

.crowd:hover { border-color: var(--return) }

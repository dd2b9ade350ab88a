.guide { width: min(660px, 100vw - 24px); max-width: none }
h3 { margin-block: 16px 4px }
ul { margin-top: 0 }
footer { display: flex; justify-content: end }

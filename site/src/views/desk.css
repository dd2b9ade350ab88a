label { gap: 4px 8px }
fieldset { min-width: 0; margin: 0; padding: 0; border: 0 }
legend { margin-bottom: 6px; padding: 0; font-size: inherit; font-weight: 500 }
input[type="range"] { width: 100% }

.reading { display: flex; justify-content: space-between }
.segmented { display: flex; width: 100% }
.segmented button { flex: auto; padding-inline: 6px }

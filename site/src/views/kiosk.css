.segmented { display: flex; width: 100% }
.segmented button { flex: 1 }
.ways-in { display: grid; grid-template-columns: 2fr 3fr; gap: 8px }

/* The mask bites a notch out of each side. */
.ticket {
  padding: 12px 22px;
  border-radius: 6px;
  background: #fbefd3;
  color: #33260f;
  font-size: 12.5px;
  text-align: center;
  mask: radial-gradient(circle 9px at 9px 50%, transparent 95%, black) -9px 0;
}

.admit {
  padding-bottom: 6px;
  border-bottom: 1px dashed #33260f66;
  font-size: 11px;
  font-weight: 700;
  letter-spacing: 0.14em;
}

.headline { padding-block: 8px 2px; color: #b3242b; font: 700 22px var(--font-lamps) }

.postpone { display: grid; justify-items: center; margin-block: 8px 4px }
.postpone button { border-color: #33260f; background: #33260f; color: #fbefd3 }
.postpone button:hover:enabled { background: #5a4420 }
.postpone button:focus-visible { outline: 2px solid #b3242b; outline-offset: 2px }
.postpone span:not(:empty) { margin-top: 4px; font-style: italic }

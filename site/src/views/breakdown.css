header { display: flex; align-items: center; justify-content: space-between }
.stopped { border-color: var(--alarm) }

.faults { display: grid; grid-template-columns: repeat(3, 1fr) }
.fault { display: grid; justify-items: center; gap: 9px; padding-top: 4px; font-size: 12.5px }

.mushroom {
  display: grid;
  place-content: center;
  width: 48px;
  height: 48px;
  border-radius: 50%;
  background: radial-gradient(circle at 40% 28%, #f0524a, #a8151c);
  box-shadow: 0 0 0 2px #1a0507, 0 0 0 5px #f2c230;
  color: white;
  font-size: 16px;
  font-weight: 700;
  line-height: 0.95;
  text-align: center;
}

.mushroom small { color: inherit; font-size: 10px }
.fault:enabled:hover .mushroom { filter: brightness(1.15) }
.fault:enabled:active .mushroom { scale: 0.94 }
.fault:disabled { opacity: 0.4 }

.repair { display: grid; grid-template-columns: 3fr 2fr; gap: 8px }
.clearing { display: grid; grid-template-columns: auto 1fr; align-items: center; gap: 10px; min-height: 36px }
.backlog { display: grid; align-content: center; gap: 5px; min-height: 36px; font-variant-numeric: tabular-nums }
progress { width: 100% }
progress::-webkit-progress-value { background: var(--all-day) }
progress::-moz-progress-bar { background: var(--all-day) }

.skyline { position: relative }
svg { display: block; width: 100%; min-height: 100px }

.day-sky { fill: url(#day-sky) }
.dusk-sky { fill: url(#dusk-sky) }
.sun { fill: #fff4c2; stroke: #fff4c240; stroke-width: 14 }
.cloud { stroke: white; stroke-width: 15; stroke-linecap: round; opacity: 0.6 }
.far-hills { fill: #7db8b6 }
.near-hills { fill: #4f9f84 }
.tree { fill: #2c7562 }
.lawn { fill: #225a4e }
.shade { fill: #150f3d }

.supports { stroke: #f4f1ea; stroke-width: 1.2; opacity: 0.75 }
.track { fill: none; stroke: #1d2b53; stroke-width: 4; stroke-linejoin: round }
.bulbs { fill: none; stroke: #ffe9a3; stroke-width: 2.6; stroke-linecap: round; stroke-dasharray: 0 11 }
.train { fill: none }
.cars { stroke: #e5484d; stroke-width: 10; stroke-dasharray: 11 2 11 2 11 2 11 2 11 4000 }
.heads { stroke: #ffe9c9; stroke-width: 5; stroke-dasharray: 0 4 3 10 3 10 3 10 3 10 3 4004 }

.posts { stroke: #f4f1ea; stroke-width: 3 }
.roof { fill: #c9343a }
text { fill: white; font-size: 12px; font-weight: 800; letter-spacing: 0.16em; text-anchor: middle }

.notice {
  position: absolute;
  top: 12px;
  right: 12px;
  margin: 0;
  padding: 6px 14px;
  border: 5px solid;
  border-image: repeating-linear-gradient(45deg, #f2c230 0 8px, #111 8px 16px) 5;
  background: #111;
  font-weight: 700;
  font-variant-numeric: tabular-nums;
}

.nudge {
  position: absolute;
  top: 12px;
  right: 12px;
  margin: 0;
  padding: 6px 14px;
  border-radius: 20px;
  background: #0c1220d9;
}

@media (prefers-reduced-motion: reduce) {
  .train { stroke-dashoffset: -180 }
}

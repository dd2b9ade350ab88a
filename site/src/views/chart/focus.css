.band { fill: transparent; outline: none; vector-effect: non-scaling-stroke }
.band:hover, .band:focus-visible { fill: #ffffff30 }
.band:focus-visible { stroke: white; stroke-width: 2 }

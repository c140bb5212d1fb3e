.target { display: block; width: 100%; border-radius: var(--radius); background: var(--paper); box-shadow: 0 0 0 1px var(--border); cursor: crosshair; }
path { stroke: #8b8172; stroke-width: 0.6; }
.allowed { fill: #d8ebd5; stroke: #3d7a48; }
.landed { stroke: #221d17; stroke-width: 1.2; transition: cx 0.15s, cy 0.15s; }

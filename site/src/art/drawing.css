.surfaces { position: absolute; width: 0; height: 0; }

.print, .block, .design svg { display: block; width: 100%; height: auto; }

.print, .design { background: var(--paper); box-shadow: var(--paper-shadow); }
.design { padding: 5% 5% 8%; }

.thumbprint { fill: none; stroke-width: 2.2; stroke-dasharray: 34 3 15 2; opacity: 0.85; }

.block { background: #8f7f6b; border-radius: 4px; box-shadow: 0 4px 0 #5d5042, 0 8px 12px #0004; }
.gouges { fill: #75664f; }
.inked { filter: drop-shadow(-1px 1.5px 0 #3d3327); }

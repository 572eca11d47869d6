.halo { fill: none; stroke: var(--tape); stroke-width: 7; stroke-linecap: round; stroke-linejoin: round; opacity: 0.22; }
.halo.round { stroke-width: 34; opacity: 0.14; }
.handle { fill: var(--paper); stroke: var(--tape); stroke-width: 2; cursor: grab; }
.dragged { opacity: 0.7; cursor: grabbing; }
.target { fill: var(--tape); fill-opacity: 0.08; stroke: var(--tape); stroke-opacity: 0.6; }
.target:hover, .target.picked { fill-opacity: 0.3; stroke-width: 2; stroke-opacity: 1; }
.draft { stroke: var(--tape); stroke-width: 2; stroke-dasharray: 6 4; pointer-events: none; }

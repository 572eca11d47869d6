.halo { fill: none; stroke: var(--tape); stroke-width: 7; stroke-linecap: round; stroke-linejoin: round; opacity: 0.22; }
.halo.round { stroke-width: 34; opacity: 0.14; }
.handle { fill: var(--paper); stroke: var(--tape); stroke-width: 2; cursor: grab; }
.dragged { opacity: 0.7; cursor: grabbing; }

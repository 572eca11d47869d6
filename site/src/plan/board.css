.board { display: grid; grid-template: minmax(0, 1fr) auto / minmax(0, 1fr); min-height: 0; }
.surface { position: relative; background: var(--paper); }
#plan { position: absolute; width: 100%; height: 100%; touch-action: none; user-select: none; outline-offset: -2px; }
.grid-line { fill: none; stroke: var(--grid); }
footer { padding: 0.45rem 1rem; border-top: 1px solid var(--border); color: var(--muted-foreground); }

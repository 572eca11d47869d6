.board { display: grid; grid-template: minmax(0, 1fr) auto / minmax(0, 1fr); min-height: 0; }
.surface { position: relative; background: var(--paper); }
#plan { position: absolute; width: 100%; height: 100%; touch-action: none; user-select: none; outline-offset: -2px; }
#plan:focus-visible { outline: 1px solid var(--tape); }
.grid-line { fill: none; stroke: var(--grid); }
footer { padding: 0.45rem 1rem; border-top: 1px solid var(--border); color: var(--muted-foreground); }
#plan :global(.figure) { cursor: pointer; }
#plan.aiming, #plan.aiming :global(.figure) { cursor: crosshair; }

.hint {
  position: absolute;
  inset: 0.7rem 0.7rem auto;
  width: fit-content;
  margin: 0 auto;
  padding: 0.35rem 0.9rem;
  border-radius: 1rem;
  background: var(--ink);
  color: var(--paper);
  font-size: 0.85rem;
  pointer-events: none;
}
.hint:empty { opacity: 0; }

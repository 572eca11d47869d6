/* Each state has its own dashes or words as well as its color, since exhibits get photocopied. */
.curb { fill: none; stroke: var(--pencil); stroke-width: 2.5; }
.curb.standing-approximate { stroke-dasharray: 7 5; }
.curb.standing-mirrored { stroke: var(--mirrored); }
.pavement { fill: var(--pavement); }

.body, .strokes { stroke: var(--outline, var(--ink)); stroke-width: 1.5; stroke-linejoin: round; }
.body { fill: var(--paper); }
.strokes { fill: none; stroke-linecap: round; }
.cross { stroke-width: 2.6; }
.head { fill: var(--outline, var(--ink)); }
.glass { fill: var(--outline, var(--ink)); opacity: 0.4; }
.kind-lamppost, .kind-sign { fill: #f6cf57; }
.kind-hydrant { fill: #e8836f; }
.kind-witness { fill: light-dark(#a9cdf2, #3d6795); }
.kind-van, .kind-car { fill: light-dark(#cfdae6, #3a4859); }
.kind-building { fill: light-dark(#e9d9c0, #4b4134); }
.kind-hedge { fill: light-dark(#c3dcb2, #38502f); }
.kind-street { fill: var(--pavement); stroke: var(--outline, var(--pencil)); }
.low .body { fill-opacity: 0.4; }

.standing-approximate { --outline: var(--pencil); }
.standing-approximate .body { stroke-dasharray: 4 3; fill-opacity: 0.45; }
.standing-mirrored { --outline: var(--mirrored); }
.double .body { fill: var(--mirrored); fill-opacity: 0.1; stroke-dasharray: 1.5 2.5; }
.double .head, .double .strokes { opacity: 0.5; }
.trace :is(.body, .head, .glass) { fill: none; }
.trace.dotted .body { stroke-dasharray: 1.5 2.5; }
.trace.dotted .strokes { opacity: 0.5; }

.region { fill: var(--tape); fill-opacity: 0.2; stroke: var(--tape); stroke-width: 0.7; stroke-linejoin: round; }

.tape { fill: none; stroke: var(--tape); stroke-width: 1; opacity: 0.36; }
.tape.lit, .tape.sample { stroke-width: 1.6; opacity: 1; }
.tape.fit-conflict { stroke: var(--conflict); stroke-width: 1.8; stroke-dasharray: 2 3; opacity: 1; }
.tape.fit-set_aside { stroke: var(--pencil); stroke-dasharray: 1 5; }

.ray { fill: none; stroke: var(--tone); stroke-width: 2.6; }
.ray.faint { stroke-width: 1.4; opacity: 0.6; }
.ray.verdict-uncertain { stroke-dasharray: 9 5; }
.ray.verdict-blocked { stroke-dasharray: 14 4 3 4; }
.verdict-clear, .style-clear { --tone: var(--clear); }
.verdict-blocked, .style-blocked { --tone: var(--blocked); }
.verdict-uncertain, .style-uncertain { --tone: var(--uncertain); }

text {
  fill: var(--ink);
  font-size: 11px;
  text-anchor: middle;
  dominant-baseline: central;
  stroke: var(--paper);
  stroke-opacity: 0.7;
  stroke-width: 3;
  stroke-linejoin: round;
  paint-order: stroke;
}
.style-thing text { font-size: 12.5px; font-weight: 600; }
.style-approximate text { font-size: 12px; font-style: italic; fill: var(--pencil); }
.style-mirrored text { font-size: 12px; font-weight: 600; fill: var(--mirrored); }
.style-corner text { font-size: 10px; fill: var(--pencil); }
.style-tape text { font-size: 10.5px; fill: var(--tape); }
.style-conflict text { font-weight: 700; fill: var(--conflict); }
.words rect { fill: var(--tone, var(--paper)); }
.words rect + text { stroke: none; }
:is(.style-clear, .style-blocked, .style-uncertain) text { font-size: 10.5px; font-weight: 700; fill: var(--paper); }

.scale-bar rect { fill: var(--ink); stroke: var(--ink); }
.scale-bar .hollow { fill: var(--paper); }

.legend { display: flex; flex-wrap: wrap; gap: 0.15rem 1.1rem; margin: 0; padding: 0; list-style: none; font-size: 0.75rem; }
.legend li { display: flex; align-items: center; gap: 0.4rem; margin: 0; }
.legend svg { width: 24px; height: 12px; }

@import "stet/look";

@palette { color: #24527f; gray: warm }

:root {
  --font-size: 14px;
  --radius: 7px;
  --font-serif: Charter, "Iowan Old Style", Georgia, "Liberation Serif", serif;
}

/* The exhibit has these too, so that it stays light on a dark page. */
:root, .light {
  --paper: light-dark(#fcfaf4, #171b21);
  --pavement: light-dark(#ebe9e3, #242a32);
  --grid: light-dark(#e3e4dd, #262d36);
  --ink: light-dark(#1e2833, #e4e8ee);
  --pencil: light-dark(#6c6b66, #9da3ac);
  --tape: light-dark(#2867a8, #7db4ec);
  --mirrored: light-dark(#7440bd, #c3a0f7);
  --conflict: light-dark(#c2186b, #ff85bd);
  --clear: light-dark(#1b7a48, #5fd094);
  --blocked: light-dark(#ba2f26, #ff8a80);
  --uncertain: light-dark(#a86200, #f2b552);
}

.app { display: grid; grid-template: auto minmax(0, 1fr) / minmax(0, 1fr); height: 100dvh; }
.desk { display: grid; grid-template: minmax(0, 1fr) / auto minmax(0, 1fr) 26.5rem; }

.bar { display: flex; align-items: center; gap: 0.5rem; padding: 0.5rem 1rem; border-bottom: 1px solid var(--border); }
.bar .segmented { margin-inline-start: auto; }
.bar h1 { display: flex; align-items: center; gap: 0.5rem; margin: 0 0.8rem 0 0; font: 700 1.2rem var(--font-serif); white-space: nowrap; }

.sidebar { position: relative; display: flex; flex-direction: column; gap: 0.8rem; padding: 0.8rem 1rem 1rem; overflow-y: auto; border-left: 1px solid var(--border); }
.sidebar > * { flex: none; min-width: 0; }
.sidebar p { margin: 0; overflow-wrap: anywhere; }

.welcome { display: grid; justify-items: start; gap: 0.4rem; }
.welcome h2 { margin: 0; font: 700 1.25rem var(--font-serif); }
.help ol { display: grid; gap: 0.5rem; padding-left: 1.3rem; }

.panel { display: grid; grid-template-columns: minmax(0, 1fr); gap: 0.9rem; padding: 0; }

.tag { padding: 0.1rem 0.55rem; border-radius: 1rem; background: color-mix(in srgb, currentColor 13%, transparent); font-size: 0.75rem; font-weight: 700; white-space: nowrap; }
.is-fixed { color: var(--tape); }
.is-mirrored { color: var(--mirrored); }
.is-approximate { color: var(--pencil); }
.is-clear { color: var(--clear); }
.is-blocked { color: var(--blocked); }
.is-uncertain { color: var(--uncertain); }

.view { display: grid; grid-template-columns: auto 1fr auto; align-items: center; gap: 0.2rem 0.55rem; padding-bottom: 0.8rem; border-bottom: 1px solid var(--border); }
.view h2 { margin: 0; font-size: 0.92rem; }
.view p { grid-column: 1 / -1; color: var(--muted-foreground); }

.details, .way-round { display: grid; gap: 0.7rem; padding: 0.85rem; --gap: 0.4rem; }
:is(.details, .way-round) button { height: auto; white-space: normal; }
.objects { margin: 0; padding: 0; list-style: none; }
.objects li { margin: 0; }
.objects li + li { border-top: 1px solid var(--border); }
.objects button { display: grid; grid-template-columns: 1fr auto; align-items: center; gap: 0.1rem 0.5rem; width: 100%; padding: 0.5rem 0.2rem; text-align: start; overflow-wrap: anywhere; }
.objects button:hover { background: var(--muted); }
.objects small { grid-column: 1 / -1; color: var(--muted-foreground); }

.pairs { display: grid; grid-template-columns: repeat(2, minmax(0, 1fr)); align-items: center; gap: 0.6rem; }
.pairs > p { grid-column: 1 / -1; }

.conflict { display: grid; gap: 0.4rem; padding: 0.7rem 0.85rem; border-radius: var(--radius); background: color-mix(in srgb, var(--conflict) 9%, var(--background)); --gap: 0.35rem; }
.conflict button { background: var(--background); }
.conflict h2 { display: flex; align-items: center; gap: 0.4rem; margin: 0; font-size: 0.9rem; color: var(--conflict); }

.tapes :is(td, th) { padding-inline: 0.35rem; }
.tapes small { display: block; color: var(--muted-foreground); }
.tapes .fit-conflict { color: var(--conflict); font-weight: 700; }
.tapes button.fit-set_aside { color: var(--muted-foreground); text-decoration: line-through; }

@media screen and (width < 860px) {
  .app { height: auto; }
  .bar { flex-wrap: wrap; gap: 0.1rem; padding-inline: 0.5rem; }
  .bar h1 { flex: 100%; padding: 0.2rem 0.5rem; }
  .desk { grid-template: auto 62dvh auto / minmax(0, 1fr); }
  .sidebar { border-left: 0; }
}

@page { margin: 13mm; }

@media print {
  .app { display: block; height: auto; }
  .bar, dialog[open] { display: none; }
}

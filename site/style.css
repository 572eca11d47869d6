@import "stet/look";

@palette { color: #24527f; gray: warm }

:root {
  --font-size: 14px;
  --radius: 7px;
  --font-serif: Charter, "Iowan Old Style", Georgia, "Liberation Serif", serif;
}

/* The exhibit has these too, so that it stays light on a dark page. */
:root, .light {
  --paper: light-dark(#fcfaf4, #171b21);
  --pavement: light-dark(#ebe9e3, #242a32);
  --grid: light-dark(#e3e4dd, #262d36);
  --ink: light-dark(#1e2833, #e4e8ee);
  --pencil: light-dark(#6c6b66, #9da3ac);
  --tape: light-dark(#2867a8, #7db4ec);
  --mirrored: light-dark(#7440bd, #c3a0f7);
  --conflict: light-dark(#c2186b, #ff85bd);
  --clear: light-dark(#1b7a48, #5fd094);
  --blocked: light-dark(#ba2f26, #ff8a80);
  --uncertain: light-dark(#a86200, #f2b552);
}

.app { display: grid; grid-template: auto minmax(0, 1fr) / minmax(0, 1fr); height: 100dvh; }
.desk { display: grid; grid-template: minmax(0, 1fr) / auto minmax(0, 1fr); }

.bar { display: flex; align-items: center; gap: 0.5rem; padding: 0.5rem 1rem; border-bottom: 1px solid var(--border); }
.bar h1 { display: flex; align-items: center; gap: 0.5rem; margin: 0; font: 700 1.2rem var(--font-serif); white-space: nowrap; }

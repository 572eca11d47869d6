.controls { display: grid; gap: 0.8rem; }
.paper { --paper: #fff; box-sizing: content-box; width: 180mm; background: #fff; color: var(--ink); font-size: 12px; overflow-wrap: anywhere; print-color-adjust: exact; }

header { display: flex; justify-content: space-between; align-items: end; gap: 1rem; margin-bottom: 4mm; }
h1 { margin: 0; font: 700 24px var(--font-serif); }
hgroup p { margin: 0; font: italic 14px var(--font-serif); }
.sticker { flex: none; width: 30mm; height: 16mm; padding-top: 1mm; border: 1.5px solid; border-radius: 2mm; font-weight: 700; letter-spacing: 0.12em; text-align: center; text-transform: uppercase; }

figure { margin: 0; break-inside: avoid; }
svg { display: block; max-width: none; outline: 1px solid var(--ink); outline-offset: -1px; }
figcaption { margin-top: 2mm; color: inherit; font-size: 12px; }
figcaption p { margin: 1mm 0 0; font-weight: 600; }

.paper :global(h2) { margin: 6mm 0 1mm; font: 700 16px var(--font-serif); break-after: avoid; }
.paper :global(:is(td, th)) { height: auto; padding: 3px 5px; background: none; font-size: 12px; vertical-align: top; }
/* A table that's too wide makes a browser shrink the whole printout, and spoils the scale. */
.paper :global(.data-table) { margin-inline: 0; padding-inline: 0; }
.paper :global(td) { min-width: 0; overflow-wrap: anywhere; }
.paper :global(th) { min-width: 0; width: var(--width); }
.paper :global(tr) { height: auto; background: none; }
.paper :global(span.fit-conflict) { color: var(--conflict); font-weight: 700; }
.dispute { margin: 2mm 0 0; }
.notes { margin: 6mm 0 0; padding-left: 5mm; font-size: 11px; }
.notes li { margin: 0.5mm 0; }
footer { display: grid; grid-template-columns: 2fr 1fr; gap: 10mm; padding-top: 14mm; break-inside: avoid; }
footer span { padding-top: 1mm; border-top: 1px solid; }

@media screen {
  .exhibit { display: grid; grid-template-columns: 15rem auto; justify-content: safe center; align-items: start; gap: 2rem; padding: 1.5rem; overflow: auto; background: var(--muted); }
  .controls { position: sticky; top: 0; }
  .paper { position: relative; padding: 14mm; box-shadow: 0 2px 14px #0002; }
}

@media screen and (width < 1120px) {
  .exhibit { grid-template-columns: minmax(0, 208mm); gap: 1rem; padding: 0.8rem; }
  .controls { position: static; }
  .paper { width: auto; padding: 4mm; }
  svg { width: 100%; height: auto; }
}

@media print {
  .controls { display: none; }
  .paper { margin: 0 auto; }
}

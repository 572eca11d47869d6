.toolbox { display: flex; flex-direction: column; gap: 2px; padding: 0.6rem 0.5rem; overflow: auto; border-right: 1px solid var(--border); }
button { flex: none; align-items: center; justify-content: flex-start; gap: 0.55rem; padding-inline: 0.5rem 0.8rem; }
button[aria-pressed="true"] { background: color-mix(in srgb, var(--tape) 16%, transparent); color: var(--primary-text); }
.glyph { display: grid; place-content: center; width: 26px; height: 22px; }
.glyph svg { display: block; width: 26px; height: 22px; margin: 0; }
h2 { margin: 0.9rem 0.5rem 0.25rem; font-size: 0.72rem; letter-spacing: 0.07em; text-transform: uppercase; color: var(--muted-foreground); }

@media (width < 860px) {
  .toolbox { flex-direction: row; align-items: center; padding: 0.35rem; border-right: 0; border-bottom: 1px solid var(--border); }
  h2 { margin: 0 0.4rem; }
}

.help { width: min(40rem, 100vw - 1.5rem); max-width: none; background: var(--panel); }
h2 { outline: none; font-size: 1.6rem; }

/* The drawing's white light needs its dark room in high contrast too. */
svg { forced-color-adjust: none; background: var(--panel); }
text { fill: var(--muted-foreground); font-size: 12px; text-anchor: middle; }

dl { display: grid; grid-template-columns: repeat(auto-fit, minmax(14rem, 1fr)); gap: 1rem 1.5rem; }
dl > div { display: block; }
dt { color: var(--brass); font: 1.1rem var(--font-heading); }
dd { margin: 0.2rem 0 0; }

.legend {
  display: inline-flex;
  align-items: center;
  gap: 0.35rem;
  margin-inline-end: 0.5rem;
  color: var(--muted-foreground);
}

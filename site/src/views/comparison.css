h3 { margin: 0 0 0.3rem; font: inherit; font-weight: 600; }

.swatch, .fit { forced-color-adjust: none; }

.fit {
  display: inline-grid;
  place-items: center;
  width: 1.05rem;
  height: 1.05rem;
  border-radius: 50%;
  color: #0d0f16;
  font-size: 0.8rem;
  font-weight: 700;
  line-height: 1;
}

.fit :global(svg) { width: 0.72rem; height: 0.72rem; stroke-width: 3.5; }
.fit[data-fit="differs"], .fit[data-fit="clashes"] { background: #f08f86; }
.fit[data-fit="possible"] { background: #d9dce6; }
.fit[data-fit="pinned"] { background: #7fdca4; }

.fit[data-fit="in_doubt"] {
  width: 1.35rem;
  border-radius: 0.15rem;
  background: #f2c14e;
  font-size: 0.66rem;
}

.side-by-side {
  display: grid;
  grid-template-columns: 3rem repeat(6, 1fr);
  gap: 0.3rem;
  min-height: 5.8rem;
}

.side-by-side p { grid-column: 1 / -1; }

.pair {
  display: grid;
  grid-template: 1.2rem 1.6rem 1.6rem 1.4rem / 1fr;
  gap: 0;
  align-items: center;
  min-width: 0;
  padding: 0;
  background: none;
  color: var(--muted-foreground);
  font-size: 0.78rem;
}

button.pair { text-align: center; }
.pair[aria-pressed="true"] { color: var(--brass); font-weight: 700; }
.pair b { color: #f08f86; font-size: 1.1rem; line-height: 1; }
.pair.same b { color: #7fdca4; }

.pair .swatch {
  align-self: stretch;
  border: solid #4a5064;
  border-width: 1px 1px 0;
  border-radius: 0.35rem 0.35rem 0 0;
}

.pair .swatch + .swatch { border-width: 0 1px 1px; border-radius: 0 0 0.35rem 0.35rem; }

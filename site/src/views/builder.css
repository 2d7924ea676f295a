.flakes { display: grid; grid-template-columns: repeat(3, 1fr); gap: 0.4rem; }

.flake {
  position: relative;
  justify-content: start;
  gap: 0.45rem;
  height: auto;
  padding: 0.3rem 0.5rem;
}

.flake b { width: 1rem; font: 600 1.25rem var(--font-heading); }
.flake small { display: grid; font-size: 0.72rem; line-height: 1.25; text-align: start; }
.flake :global(.fit) { position: absolute; top: -0.3rem; right: -0.2rem; }
.flake[aria-pressed="true"] { box-shadow: inset 0 0 0 2px var(--brass); background: #e3b76622; }

.chart { display: grid; grid-template-columns: repeat(9, 1fr); gap: 0.3rem; }

.chart button {
  display: grid;
  grid-template-columns: 1fr;
  gap: 0.3rem;
  min-width: 0;
  padding: 0;
  background: none;
  text-align: center;
}

.chart [aria-pressed="true"] { color: var(--brass); font-weight: 700; }

.shades {
  display: grid;
  grid-template-rows: 1.6rem 0.9rem 0.9rem;
  overflow: hidden;
  border-radius: 0.35rem;
  outline-offset: 1px;
}

.chart button:hover .shades { outline: 2px solid #8a91a8; }
.chart button[aria-pressed="true"] .shades { outline: 2px solid var(--brass); }

.grain {
  display: grid;
  grid-template-columns: 1fr auto;
  align-items: center;
  gap: 0.6rem;
  font-weight: 600;
  --label-width: 4.6rem;
}

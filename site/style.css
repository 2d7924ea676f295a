@import "stet/look";

@palette { color: #e3b766; gray: cool }

/* The exhibit is a dark room on every device, since the colors are judged against black. */
:root {
  color-scheme: dark;
  --font-heading: "Iowan Old Style", "Palatino Linotype", Palatino, Georgia, serif;
  --font-sans: "Avenir Next", "Segoe UI", Roboto, Helvetica, Arial, sans-serif;
  --brass: #e3b766;
  --panel: #151823;
  --hairline: #2a2f3f;
}

body { background: radial-gradient(120% 90% at 40% 30%, #171a28, #08090e) fixed #08090e; }
h1, h2 { margin: 0; font-family: var(--font-heading); font-weight: 500; letter-spacing: 0; }

/* The look pulls a question's detail up toward its title, which needs a margin to allow for that. */
dialog h2:has(+ p) { margin-bottom: 1rem; }

.exhibit {
  display: flex;
  flex-direction: column;
  gap: 0.75rem;
  max-width: 104rem;
  min-height: 100dvh;
  margin: auto;
  padding: 0.75rem 1.25rem 1rem;
}

.exhibit > header { display: flex; flex-wrap: wrap; align-items: center; gap: 0.5rem 1.25rem; }
.exhibit > header h1 { margin-inline-end: auto; font-size: 1.7rem; color: #f4e9d0; }
.tools { display: flex; }

.exhibit > main { flex: 1; --extra-row: 0rem; }

/* A made window has a row of buttons above it, so its picture gives up that much. */
.exhibit > .made-tools ~ main { --extra-row: 2.4rem; }

.notice {
  display: flex;
  justify-content: space-between;
  align-items: center;
  padding-block: 0.4rem;
}

/* In the corner, a toast would lie over "Lift the veil". */
.toasts { --toasts-inset: auto 0 1rem; margin-inline: auto; }

/* The workbench */

.workbench {
  display: grid;
  grid-template:
    "guide builder" auto
    "scopes builder" 1fr
    "instruments builder" auto / minmax(0, 1fr) 21rem;
  gap: 0.75rem 1.25rem;
}

.guide {
  grid-area: guide;
  display: flex;
  align-items: center;
  gap: 0.8rem;
  min-height: 3.9rem;
  max-width: none;
  margin: 0;
  padding: 0.5rem 1rem;
  border: 1px solid #e3b76633;
  border-radius: 0.9rem;
  background: #e3b76612;
  color: #f4e9d0;
  font-size: 0.97rem;
  line-height: 1.4;
}

.guide svg { flex: none; width: 1.3rem; height: 1.3rem; color: var(--brass); }

.scopes {
  grid-area: scopes;
  display: flex;
  justify-content: space-evenly;
  align-items: center;
  gap: 1rem;
}

.scopes figure {
  flex: 1;
  min-width: 0;
  max-width: max(17rem, 100dvh - 22.5rem - var(--extra-row));
  margin: 0;
}

.scopes figcaption {
  display: flex;
  justify-content: center;
  align-items: baseline;
  gap: 0 0.6rem;
  margin: 0 0 0.4rem;
  white-space: nowrap;
}

.scopes h2 { font-size: 1.15rem; color: var(--foreground); }
.scopes small { font-size: 0.8rem; }

.scope { position: relative; container-type: inline-size; user-select: none; }

.scope canvas {
  display: block;
  width: 100%;
  aspect-ratio: 1;
  border-radius: 50%;
  box-shadow: 0 0.6rem 2rem #000a;
  cursor: grab;
  touch-action: none;
}

.scope canvas:active { cursor: grabbing; }

.instruments {
  grid-area: instruments;
  display: grid;
  grid-template-columns: 18.5rem minmax(0, 1fr);
  gap: 1rem 1.75rem;
  min-height: 9.75rem;
  padding: 0.75rem 1rem;
  border: 1px solid var(--hairline);
  border-radius: 0.9rem;
  background: var(--panel);
}

.builder {
  grid-area: builder;
  display: flex;
  flex-direction: column;
  gap: 1rem;
  padding: 1rem;
  border: 1px solid var(--hairline);
  border-radius: 0.9rem;
  background: var(--panel);
}

fieldset { display: block; min-width: 0; margin: 0; padding: 0; border: 0; }
legend { margin-bottom: 0.5rem; padding: 0; font-weight: 600; }

.filters { display: flex; flex-direction: column; gap: 0.6rem; }

.switches {
  display: flex;
  justify-content: space-between;
  gap: 0.5rem;
  margin-top: auto;
  white-space: nowrap;
}

.slider {
  display: grid;
  grid-template-columns: var(--label-width, 5.5rem) 1fr 2.3rem;
  align-items: center;
  gap: 0.5rem;
}

.slider input { width: 100%; min-width: 0; margin: 0; --primary: var(--tint, #e8e8ee); }
.slider .number { text-align: end; }
[data-ring] { color: var(--tint); }
[data-ring="bottom"] { --tint: var(--brass); }
[data-ring="top"] { --tint: #8fcfdd; }
[data-ring="test_flake"] { --tint: #f0a3c8; }

.note { margin: 0.3rem 0 0; font-size: 0.78rem; color: var(--muted-foreground); }

.letter {
  position: absolute;
  display: grid;
  place-items: center;
  width: 1.5em;
  height: 1.5em;
  border-radius: 50%;
  background: #0d0f16d9;
  box-shadow: 0 0 0 1px #fff5;
  font: 700 max(0.5rem, 2.7cqw) / 1 var(--font-sans);
  translate: -50% -50%;
  pointer-events: none;
}

.letter.chosen { background: white; box-shadow: 0 0 0 1px #000a; color: black; }

.veil { display: grid; gap: 0.3rem; margin-top: auto; }
.veil p[role] { margin: 0 0 0.3rem; }
.veil [role="alert"] { color: #f7b3ac; }
.veil .lift { height: 2.75rem; font-size: 1rem; }
.veil .note { text-align: center; }

.stars { color: var(--brass); font-size: 1.2em; line-height: 1; white-space: nowrap; }
.stars .dim { color: #454b5e; }
.stars .hollow { display: none; }

@media (min-width: 106rem) and (min-height: 56rem) {
  html { font-size: 118%; }
}

/* On a narrow screen the controls go below the stages, which stay in view while they scroll. */
@media (max-width: 62rem) {
  .workbench { display: flex; flex-direction: column; }
  .scopes figure { max-width: max(11rem, 38dvh); }
}

@media (max-width: 62rem) and (min-height: 36rem) {
  html { scroll-padding-top: min(50vw + 3rem, 45dvh); }
  html:has(.studio) { scroll-padding-top: calc(38dvh + 4.5rem); }

  .scopes {
    position: sticky;
    top: 0;
    z-index: 1;
    padding-block: 0.4rem;
    border-radius: 0 0 0.9rem 0.9rem;
    background: #12141e;
  }
}

@media (max-width: 46rem) {
  .exhibit { padding-inline: 0.5rem; }
  .exhibit > header { column-gap: 0; }
  .exhibit > header h1 { font-size: 1.35rem; }
  .guide { min-height: 6rem; padding-inline: 0.7rem; font-size: 0.87rem; }
  .scopes { gap: 0.3rem; }
  .scopes figcaption { flex-direction: column; align-items: center; }
  .instruments { grid-template-columns: minmax(0, 1fr); }
}

/* The look stops the browser from recoloring whatever is pressed, so that it can highlight it. The
   views' own colors for it would then show through, unless they're overruled here. */
@media (forced-colors: active) {
  [aria-pressed="true"], .letter.chosen, .lift.primary:enabled {
    forced-color-adjust: none;
    border-color: Highlight !important;
    outline-color: CanvasText !important;
    outline-offset: 3px !important;
    background: linear-gradient(Highlight 0 0) Canvas !important;
    box-shadow: 0 0 0 3px Highlight !important;
    color: HighlightText !important;
  }

  [aria-pressed="true"] :not(.fit, .fit *) {
    outline-color: transparent !important;
    box-shadow: none !important;
    color: inherit !important;
  }

  .letter { background: Canvas; }
  .letter.chosen { box-shadow: 0 0 0 2px HighlightText !important; }
  :disabled { opacity: 1; }
  .guide svg { color: inherit !important; }
  .stars .dim { display: none; }
  .stars .hollow { display: inline; }
}

@media (prefers-reduced-motion: reduce) {
  *, ::before, ::after { animation: none !important; }
}

.studio .scopes figure { max-width: max(17rem, 100dvh - 22.5rem); }
.studio .instruments { grid-template-columns: minmax(0, 26rem); justify-content: center; }
.studio figure:focus-visible { border-radius: 0.9rem; }
.guide.crowded { border-color: #f08f8688; background: #f08f8618; }
.guide.crowded :global(svg) { color: #f08f86; }

/* The stage stays in view, so it's kept small enough to leave room for the controls. */
@media (max-width: 62rem) {
  .studio .scopes figure { max-width: max(11rem, 38dvh); }
  .studio .guide { min-height: 4.5rem; }
  .studio .instruments { order: 1; }
}

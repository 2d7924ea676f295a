.studio .instruments { grid-template-columns: minmax(0, 26rem); justify-content: center; }
.studio figure:focus-visible { border-radius: 0.9rem; }
.guide.crowded { border-color: #f08f8688; background: #f08f8618; }
.guide.crowded :global(svg) { color: #f08f86; }

@media (max-width: 62rem) {
  .studio .guide { min-height: 4.5rem; }
  .studio .instruments { order: 1; }
}

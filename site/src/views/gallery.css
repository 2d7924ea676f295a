.gallery { display: flex; gap: 0.6rem; }
.gallery > div { display: grid; justify-items: center; gap: 0.2rem; font-size: 0.55rem; }

button {
  display: grid;
  place-items: center;
  width: 2.2rem;
  height: 2.2rem;
  min-height: 0;
  padding: 0;
  overflow: hidden;
  border-radius: 50%;
  background: var(--panel);
  box-shadow: 0 0 0 1px #4a5064;
  font: 1rem var(--font-heading);
}

button:hover { box-shadow: 0 0 0 2px #8a91a8; }
button[aria-pressed="true"] { box-shadow: 0 0 0 2px var(--brass); color: var(--brass); }
canvas { width: 100%; }

@media (max-width: 46rem) {
  .gallery {
    display: grid;
    grid-template-columns: repeat(6, auto);
    order: 1;
    width: 100%;
    justify-content: space-evenly;
  }
}

.camera { display: flex; flex-direction: column; justify-content: space-between; gap: 0.6rem; }
.row > small { flex: 1 1 11rem; line-height: 1.2; }

.film {
  display: grid;
  grid-template-columns: repeat(6, minmax(0, 5.6rem));
  align-items: start;
  min-height: 5rem;
}

.snapshot {
  position: relative;
  display: grid;
  justify-items: center;
  gap: 0.3rem;
  padding: 0;
  background: none;
}

.snapshot canvas, .unexposed { width: min(3.7rem, 88%); aspect-ratio: 1; border-radius: 50%; }
.snapshot canvas { box-shadow: 0 0 0 1px #4a5064; animation: develop 0.7s ease-out; }
.snapshot:hover canvas { box-shadow: 0 0 0 2px #8a91a8; }
.snapshot[aria-pressed="true"] canvas { box-shadow: 0 0 0 2px var(--brass); }

.snapshot b {
  position: absolute;
  top: -0.15rem;
  left: 0.2rem;
  font-size: 0.7rem;
  color: var(--muted-foreground);
}

.snapshot small { font-size: 0.68rem; line-height: 1.2; text-align: center; white-space: normal; }

.unexposed {
  display: grid;
  place-items: center;
  justify-self: center;
  border: 1px dashed #4a5064;
  color: #858ca1;
}

@keyframes develop { from { filter: brightness(3) saturate(0); scale: 1.25; } }

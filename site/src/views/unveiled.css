.unveiled {
  display: flex;
  flex-wrap: wrap;
  justify-content: center;
  align-items: center;
  align-content: center;
  gap: 1.5rem 3.5rem;
}

.rose {
  position: relative;
  width: min(100%, max(20rem, 100dvh - 6.5rem - var(--extra-row)));
  overflow: hidden;
  border-radius: 50%;
  box-shadow: 0 0 7rem #8f86ff33;
}

.rose canvas { display: block; width: 100%; }

/* The veil is a pair of curtains, which part as the screen appears. */
.rose::before, .rose::after {
  content: "";
  position: absolute;
  inset-block: 0;
  width: 50.2%;
  background: repeating-linear-gradient(90deg, #2b0710, #7a1630 7%, #4d0d1e 11%, #2b0710 14.3%);
  scale: 0 1;
  animation: part 1.8s 0.25s cubic-bezier(0.6, 0, 0.3, 1) backwards;
}

.rose::before { left: 0; transform-origin: left; }
.rose::after { right: 0; transform-origin: right; }

@keyframes part { from { scale: 1 1; } }

.plaque { display: grid; gap: 1.1rem; width: min(100%, 23rem); }

.eyebrow {
  margin: 0 0 -0.8rem;
  color: var(--brass);
  font-size: 0.75rem;
  letter-spacing: 0.14em;
  text-transform: uppercase;
}

h2 { outline: none; color: #f4e9d0; font-size: 2.5rem; overflow-wrap: anywhere; }

.lesson {
  margin: 0;
  padding-bottom: 1.1rem;
  border-bottom: 1px solid var(--hairline);
  font-size: 1rem;
  line-height: 1.55;
}

.onward { height: 2.75rem; font-size: 1rem; }

@media (min-width: 56rem) {
  .rose { max-width: calc(100% - 27rem); }
}

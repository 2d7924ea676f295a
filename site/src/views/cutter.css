.cutter { display: grid; gap: 0.5rem; --label-width: 2.4rem; }
.segmented { display: flex; width: 100%; }
.segmented button { flex: 1 1 auto; min-width: 0; padding-inline: 0.3rem; }

.mover { display: flex; align-items: center; gap: 0.3rem; touch-action: manipulation; }
.mover output { flex: 1; text-align: start; }

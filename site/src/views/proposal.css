.band {
  position: absolute;
  z-index: 3;
  border: 1.5px dashed var(--primary-text);
  border-radius: 6px;
  pointer-events: none;
}

.full {
  border: 2px solid var(--destructive);
  background: color-mix(in srgb, var(--destructive) 22%, transparent);
}

.arrows {
  position: absolute;
  z-index: 5;
  top: 0;
  left: 0;
  max-width: none;
  pointer-events: none;
  animation: appear 0.5s;
}

.arrow { color: var(--move); fill: currentColor; }
.newcomer { color: var(--primary-text); }
.shaft { stroke: currentColor; stroke-width: 2; }
.halo { stroke: var(--panel); stroke-width: 4.5; }
polygon, circle { stroke: var(--panel); stroke-width: 2; paint-order: stroke; }

@keyframes appear { from { opacity: 0; } }

figure { display: grid; gap: 0.6rem; padding: clamp(0.25rem, 1.5vw, 1.25rem); padding-bottom: 1rem }
figure :global(.marker) { cursor: pointer }

.as-of { position: absolute; top: 0.75rem; left: 1rem; margin: 0; font-weight: 600; font-variant-numeric: tabular-nums }

.controls { display: flex; align-items: center; gap: 0.75rem; padding-inline: 0.5rem }
.controls button { flex: 0 0 6.25rem }
.controls input { flex: 1; min-width: 0 }

.pad { border-radius: 50%; cursor: crosshair; touch-action: manipulation; -webkit-tap-highlight-color: transparent }
.pad:focus:not(:focus-visible) { outline: none }

/* A browser moves a touch toward anything nearby that takes clicks, so nothing on the pad may. */
.pad :global(svg *) { pointer-events: none }

.aim { fill: none; stroke: var(--sun); stroke-width: 1.5; stroke-dasharray: 4 3 }
.readout { position: absolute; top: 0.75rem; left: 1rem; margin: 0; color: var(--sun); font-weight: 600 }

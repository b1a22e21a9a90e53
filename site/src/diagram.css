.diagram { display: block; width: 100%; user-select: none; -webkit-user-select: none }
text { text-anchor: middle; dominant-baseline: central }

.ground { fill: var(--ground); stroke: var(--ground-line) }
.ring { fill: var(--ground-step); stroke: var(--ground-line) }
.ring-label { fill: var(--ground-text); font-size: 9.5px }
.tick { stroke: var(--ground-line) }
.spoke { opacity: 0.45 }
.surveyor { fill: var(--foreground) }
.compass { fill: var(--foreground); font-size: 9px; opacity: 0.7 }
.cardinal { font-size: 14px; font-weight: 700; opacity: 1 }

.body { fill: var(--tint); stroke: var(--ground); stroke-width: 1.5 }
.halo { fill: none; stroke: var(--foreground); stroke-width: 2 }
.bird-number { fill: var(--on-tint); font-size: 11.5px; font-weight: 700 }
.code {
  fill: var(--tint-line);
  stroke: var(--ground);
  stroke-width: 2.5;
  stroke-linejoin: round;
  paint-order: stroke;
  font-size: 9px;
  font-weight: 700;
}
.trail { stroke: var(--tint-line); stroke-width: 1.2; opacity: 0.55 }
.repeat { fill: var(--ground); stroke: var(--tint-line); stroke-width: 1.6 }
.at-once { stroke: var(--foreground); stroke-width: 2; stroke-dasharray: 0.1 4.5; stroke-linecap: round }
.flyover { fill: none; stroke: var(--tint-line); stroke-width: 2.4; stroke-linecap: round; stroke-linejoin: round }

.ripple { fill: var(--tint); opacity: 0; transform-box: fill-box; transform-origin: center }

@media (prefers-reduced-motion: no-preference) {
  .ripple { animation: ripple 1.1s ease-out }
}

@keyframes ripple {
  from { opacity: 0.8; transform: scale(0.15) }
}

.legend {
  display: flex;
  flex-wrap: wrap;
  justify-content: center;
  gap: 0.25rem clamp(0.4rem, 1.5vw, 1rem);
  margin: 0;
  padding: 0;
  font-size: clamp(0.66rem, 1.5vw, 0.8rem);
}
.legend li { display: flex; align-items: center; gap: 0.3rem }
.legend svg { width: 1.8em }

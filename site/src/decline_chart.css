.chart { display: block; width: 100% }
text { text-anchor: middle; fill: var(--foreground) }
.minutes { fill: var(--muted-foreground); font-size: 12px }
.total { stroke: var(--background); stroke-width: 5; paint-order: stroke; font-size: 14px; font-weight: 700 }
.bird { fill: var(--tint); stroke: var(--background); stroke-width: 1.5 }
.axis { stroke: var(--muted-foreground); stroke-width: 0.6 }
.curve { stroke: var(--foreground); stroke-width: 1.5; stroke-linecap: round }
.after { fill: var(--foreground); opacity: 0.045 }
.unheard { fill: none; stroke: var(--muted-foreground); stroke-dasharray: 3 2 }

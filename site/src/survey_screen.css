.sections { display: grid; grid-template-columns: minmax(0, 1fr); gap: 2rem }
.stats { grid-template-columns: repeat(3, 1fr); column-gap: 1rem }
.stats dd { font-size: clamp(1.3rem, 5vw, 1.9rem) }
.flag { overflow-wrap: anywhere }

/* On paper each stop takes one line, so that a small survey fits on one sheet. */
@media print {
  .sections { gap: 1.25rem }
  .tiles { display: block }
  .tiles :global(.tile) { padding: 0.25rem 0; border: 0; border-radius: 0; break-inside: avoid }
  .tiles :global(.tile :is(.thumbnail, button)) { display: none }
  .tiles :global(.about) { display: flex; flex-wrap: wrap; align-items: baseline; column-gap: 0.75rem }
}

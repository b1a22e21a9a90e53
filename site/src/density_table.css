.caveat { margin: 0.75rem 0 0 }

/* Eight columns only just fit on a sheet of paper. */
.densities :global(th) { white-space: normal }
.densities :global(td.wrap) { overflow-wrap: anywhere }

@media print {
  .densities :global(table) { font-size: 0.8rem }
}

/* A card has the species, then what was heard, and then the densities. */
@media screen and (max-width: 48rem) {
  .densities :global(tbody tr:has(.wrap)) { grid-template-columns: 1fr 0.85fr 1.3fr 1.2fr }
  .densities :global(td.wrap) { grid-column: 1 / -1 }
  .densities :global(td[data-label="New by period"]) { grid-column: span 2 }
  .densities :global(td[data-label="Estimated per ha"]) { grid-column: 3 }
}

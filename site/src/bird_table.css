.birds :global(td:is(.wrap, :last-child)) { white-space: normal }

/* A card has the bird's number and species, and then its figures on one line. */
@media screen and (max-width: 48rem) {
  .birds :global(tbody tr:has(.dot)) { grid-template-columns: 1.1fr 1.15fr 1.3fr 1.1fr 0.6fr; align-items: center }
  .birds :global(td:first-child) { grid-area: 1 / 1; justify-self: start }
  .birds :global(td.wrap) { grid-area: 1 / 1 / 2 / -1; margin-inline-start: 2.2rem; font-weight: 600 }
  .birds :global(td[data-label="At once with"]) { grid-column: 1 / -1 }
  .birds :global(td[data-label="At once with"]::before) { display: inline; margin-inline-end: 0.4rem }
}

.results { display: grid; grid-template-columns: minmax(0, 1fr); gap: 2rem }
.toolbar { margin-bottom: -1.25rem }
.toolbar p { flex: 1 1 12rem; margin: 0 }

.pair {
  display: grid;
  grid-template-columns: repeat(auto-fit, minmax(min(20rem, 100%), 1fr));
  align-items: start;
  gap: 2rem;
}

.findings { --gap: 1.1rem }
.findings :global(.missed h2) { font-size: 1.9rem }
h3 { margin: 0 0 0.4rem; font-size: 0.9rem }

.totals { display: grid; grid-template-columns: repeat(4, 1fr); margin: 0; padding-block: 0.75rem; border-block: 1px solid var(--border) }
.totals div { display: flex; flex-direction: column-reverse; justify-content: start; text-align: center }
.totals dt { color: var(--muted-foreground); font-size: 0.8rem }
.totals dd { margin: 0; font: 600 2.4rem/1.15 var(--font-heading) }

textarea { width: 100%; min-height: 7rem }

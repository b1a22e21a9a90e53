.counting { display: grid; grid-template-columns: minmax(0, 1fr); gap: 0.5rem }

.corner { position: absolute; bottom: 0.5rem }
.corner.left { left: 0.5rem }

.latest { margin: 0; padding: 0.25rem; color: var(--muted-foreground) }

.tally { padding-inline: 0.25rem }
.tally h2 { margin: 0 0 0.4rem }
.tally ul { margin: 0; padding: 0 }
.tally li { display: flex; flex-wrap: wrap; align-items: center; gap: 0.4rem; padding-block: 0.35rem; border-top: 1px solid var(--border) }
.tally .name { margin-inline-end: auto; overflow-wrap: anywhere }

/* With room to spare, the pad fills the window's height and the rest goes beside it. */
@media (min-width: 40rem) and (orientation: landscape) {
  .counting {
    grid-template-columns: min(58%, 100dvh - 5.5rem) minmax(0, 1fr);
    grid-template-rows: auto 1fr;
    gap: 1rem 1.5rem;
  }
  .counting > .sky { position: sticky; top: 0.5rem; grid-area: 1 / 1 / 3; align-self: start }
}

.counting { display: grid; grid-template-columns: minmax(0, 1fr); gap: 0.5rem }

.corner { position: absolute; bottom: 0.5rem }
.corner.left { left: 0.5rem }
.corner.right { right: 0.5rem; flex-direction: column; gap: 0; height: auto; padding: 0.35em 0.6em; font-size: clamp(0.72rem, 1.3vw, 0.95rem) }

.hint {
  position: absolute;
  top: 38%;
  left: 50%;
  margin: 0;
  padding: 0.3rem 0.8rem;
  border-radius: 1rem;
  background: var(--sun);
  color: #2b1d02;
  white-space: nowrap;
  translate: -50%;
  pointer-events: none;
}

.latest { margin: 0; padding: 0.25rem; color: var(--muted-foreground) }

.tally { --dot-size: 2.1rem; padding-inline: 0.25rem }
.tally ul { margin: 0; padding: 0 }
.tally li { display: flex; flex-wrap: wrap; align-items: center; gap: 0.4rem; padding-block: 0.35rem; border-top: 1px solid var(--border) }
.tally .name { margin-inline-end: auto; overflow-wrap: anywhere }

/* With room to spare, the pad fills the window's height and the rest goes beside it. */
@media (min-width: 40rem) and (orientation: landscape) {
  .counting {
    grid-template-columns: min(58%, 100dvh - 5.5rem) minmax(0, 1fr);
    grid-template-rows: auto 1fr;
    gap: 1rem 1.5rem;
  }
  .counting > .sky { position: sticky; top: 0.5rem; grid-area: 1 / 1 / 3; align-self: start }
}

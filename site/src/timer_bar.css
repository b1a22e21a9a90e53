.timer { display: grid; gap: 0.2rem; width: clamp(7.25rem, 26vw, 20rem); margin-inline: 0.4rem }
.timer p { margin: 0; color: var(--muted-foreground); font-size: 0.8rem; line-height: 1.1; white-space: nowrap }
.timer strong { color: var(--foreground); font-size: 1.5rem; font-variant-numeric: tabular-nums }

.periods { display: flex; gap: 3px }
.periods > div { flex: 1; overflow: hidden; border-radius: 3px; background: var(--border) }
.periods > div > div { height: 6px; background: var(--primary-text) }

.prompt {
  position: absolute;
  inset: 0;
  display: grid;
  place-content: center;
  justify-items: center;
  gap: 1rem;
  border-radius: inherit;
  background: #06121099;
}
.prompt p { margin: 0; font: 1.2rem var(--font-heading); text-align: center; text-shadow: 0 0 8px #000 }
.prompt button { min-height: 3.5rem; padding-inline: 1.75rem; border-radius: 2rem; font-size: 1.1rem }

header.sky { border-radius: 0 }
.welcome, .content { max-width: 72rem; margin-inline: auto; padding: 2rem clamp(1rem, 4vw, 2rem) }
.content { display: grid; grid-template-columns: minmax(0, 1fr); gap: 2.5rem }

.welcome h1 { font-size: clamp(1.8rem, 4vw, 2.5rem); line-height: 1.05 }
.welcome p { max-width: 32rem; font-size: 1.1rem; opacity: 0.85 }
.welcome :is(button, .button) { min-height: 3rem; padding-inline: 1.25rem; font-size: 1rem }

.first-visit {
  display: grid;
  grid-template-columns: repeat(auto-fit, minmax(min(20rem, 100%), 1fr));
  align-items: center;
  gap: 2rem 4rem;
}
.first-visit h1 { font-size: clamp(2.4rem, 6vw, 4.2rem) }

.steps, .stops { display: grid; margin: 0; padding: 0; list-style: none }

.steps { grid-template-columns: repeat(auto-fit, minmax(14rem, 1fr)); gap: 2rem }
.steps li { display: grid; align-content: start; gap: 0.4rem }
.steps :global(svg) { width: 1.75rem; height: 1.75rem; color: var(--primary-text) }
.steps p { margin: 0; color: var(--muted-foreground) }
.steps h2 { margin: 0 }

.stops { grid-template-columns: repeat(auto-fill, minmax(min(20rem, 100%), 1fr)); gap: 1rem }
.stop {
  position: relative;
  display: flex;
  gap: 0.75rem;
  padding: 0.6rem;
  border: 1px solid var(--border);
  border-radius: 18px;
  background: var(--card);
}
.stop:hover { border-color: var(--primary) }
.thumbnail { flex: 0 0 7rem; align-self: center; border-radius: 12px }
.thumbnail :global(text) { display: none }
.about { display: grid; flex: 1; place-content: center start; justify-items: start; gap: 0.15rem }
.about a { color: inherit; font-size: 1.1rem; font-weight: 600; text-decoration: none; overflow-wrap: anywhere }

/* The link covers its card, apart from the button. */
.about a::after { content: ""; position: absolute; inset: 0 }
.stop button { z-index: 1 }

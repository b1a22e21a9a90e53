header.sky { border-radius: 0 }
.welcome, .content { max-width: 72rem; margin-inline: auto; padding: 2rem clamp(1rem, 4vw, 2rem) }
.content { display: grid; grid-template-columns: minmax(0, 1fr); gap: 2.5rem }

.welcome h1 { font-size: clamp(1.8rem, 4vw, 2.5rem); line-height: 1.05 }
.welcome p { max-width: 32rem; font-size: 1.1rem; opacity: 0.85 }
.welcome :is(button, .button) { min-height: 3rem; padding-inline: 1.25rem; font-size: 1rem }

.first-visit {
  display: grid;
  grid-template-columns: repeat(auto-fit, minmax(min(20rem, 100%), 1fr));
  align-items: center;
  gap: 2rem 4rem;
}
.first-visit h1 { font-size: clamp(2.4rem, 6vw, 4.2rem) }

.steps { display: grid; grid-template-columns: repeat(auto-fit, minmax(14rem, 1fr)); gap: 2rem; margin: 0; padding: 0; list-style: none }
.steps li { display: grid; align-content: start; gap: 0.4rem }
.steps :global(svg) { width: 1.75rem; height: 1.75rem; color: var(--primary-text) }
.steps p { margin: 0; color: var(--muted-foreground) }
.steps h2 { margin: 0 }

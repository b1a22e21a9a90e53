.question {
  display: grid;
  gap: 0.4rem;
  padding: clamp(0.55rem, 1.2vw, 1rem);
  border: 2px solid var(--tint);
  border-radius: 16px;
  background: color-mix(in oklab, var(--tint) 10%, var(--card));
}

h2, li, footer { display: flex; align-items: center; gap: 0.4rem }
h2 { margin: 0; font-size: clamp(1.05rem, 2vw, 1.3rem); overflow-wrap: anywhere }
h2 .dot { font-family: var(--font-sans) }
ul { display: grid; gap: 0.4rem; margin: 0; padding: 0 }
.evidence, footer small { flex: 1; line-height: 1.2 }
small { display: block }
.question button { min-height: 2.6rem; padding-inline: 0.7rem; touch-action: manipulation }

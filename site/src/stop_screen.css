/* A table reaches 10px past its box on each side, so the margin is never less than that. */
.stop-screen { max-width: 78rem; margin-inline: auto; padding: 0 clamp(10px, 2.5vw, 2rem) 2rem }
header { display: flex; align-items: center; gap: 0.4rem; min-height: clamp(3.5rem, 6vw, 4.5rem) }

h1 { flex: 1; min-width: 0; margin: 0; font-size: clamp(1.15rem, 3vw, 1.75rem); overflow-wrap: anywhere }
h1 input { width: 100%; height: auto; padding: 0.1em 0.25em; background: none; font: inherit; text-overflow: ellipsis }
h1 input:not(:hover, :focus) { border-color: transparent; box-shadow: none }

.lapsed { max-width: 34rem; margin: 2rem auto }

header { display: flex; align-items: center; gap: 0.4rem; min-height: clamp(3.5rem, 6vw, 4.5rem) }

h1 { flex: 1; min-width: 0; margin: 0; font-size: clamp(1.15rem, 3vw, 1.75rem); overflow-wrap: anywhere }
h1 input { width: 100%; height: auto; padding: 0.1em 0.25em; background: none; font: inherit; text-overflow: ellipsis }
h1 input:not(:hover, :focus) { border-color: transparent; box-shadow: none }

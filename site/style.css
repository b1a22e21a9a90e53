@import "stet/look";

@palette { color: #1d6b52; gray: warm }

:root {
  --radius: 12px;
  --font-heading: "Iowan Old Style", "Palatino Linotype", Palatino, Georgia, serif;
  --background: light-dark(#faf7ef, #0a1412);
  --card: light-dark(#fff, #12201c);
  --sun: #f6c25b;
  --hue: 85;
}

h1, h2 { font-family: var(--font-heading); font-weight: 600; letter-spacing: 0 }
h2 { font-size: 1.4rem }
hgroup { margin-bottom: 0.6rem }

/* A table reaches 10px past its box on each side, so the margin is never less than that. */
.screen { max-width: 78rem; margin-inline: auto; padding: 0 clamp(10px, 2.5vw, 2rem) 2rem }

/* A label that's beside its field, and not above it. */
label.beside { display: flex; align-items: center; gap: 0.5rem; width: fit-content; max-width: 100% }
label.beside select { width: auto; min-width: 0; max-width: 16rem; text-overflow: ellipsis }

/* The cards of stops and surveys. */
.tiles { display: grid; grid-template-columns: repeat(auto-fill, minmax(min(20rem, 100%), 1fr)); gap: 1rem; margin: 0; padding: 0; list-style: none }
.tile {
  position: relative;
  display: flex;
  gap: 0.75rem;
  padding: 0.6rem;
  border: 1px solid var(--border);
  border-radius: 18px;
  background: var(--card);
}
.tile:hover { border-color: var(--primary) }
.tile .about { display: grid; flex: 1; place-content: center start; justify-items: start; gap: 0.15rem; overflow-wrap: anywhere }
.tile .about:first-child { padding-inline: 0.5rem }
.tile a { color: inherit; font-size: 1.1rem; font-weight: 600; text-decoration: none }

/* The link covers its card, apart from the button. */
.tile a::after { content: ""; position: absolute; inset: 0 }
.tile button { z-index: 1 }

/* An element with a --hue gets that species' colors. */
.tinted {
  --tint: oklch(0.82 0.135 var(--hue));
  --tint-line: light-dark(oklch(0.48 0.13 var(--hue)), oklch(0.84 0.125 var(--hue)));
  --on-tint: #10201b;
}

/* A bird's number, as its marker has it. */
.dot {
  display: inline-grid;
  flex: none;
  place-items: center;
  width: var(--dot-size, 1.7rem);
  height: var(--dot-size, 1.7rem);
  min-height: 0;
  padding: 0;
  border: 0;
  border-radius: 50%;
  background: var(--tint);
  color: var(--on-tint);
  font-size: 0.85rem;
  font-weight: 700;
  print-color-adjust: exact;
}

/* The diagram always sits on a sky at first light, which spares eyes that are used to the dark. */
.sky {
  --ground: light-dark(#fff, #081c19);
  --ground-step: light-dark(#1d6b5208, #5fd6a50e);
  --ground-line: light-dark(#1d6b5266, #9fe0c440);
  --ground-text: light-dark(#456, #93bcab);
  position: relative;
  margin: 0;
  border-radius: 20px;
  color: var(--foreground);
  background:
    radial-gradient(90% 60% at 100% 100%, #d9803f99, #a34a5540 55%, transparent),
    linear-gradient(#0c1730, #1a2946 55%, #34344f);
}

.sky :is(button, .button):not(.sun) { background: #ffffff24; color: inherit }

button.sun { border-color: transparent; background: var(--sun); color: #2b1d02; font-weight: 600 }
button.sun svg { color: inherit }
button.sun:hover { filter: brightness(1.07) }

@media (max-width: 40rem) {
  main table :is(th, td):not(:first-child) { padding-inline: 0.35rem }
}

/* On a tablet, eight columns leave no room to spare. */
@media screen and (48rem < width <= 60rem) {
  main .compact-cards :is(th, td):not(:first-child) { padding-inline: 0.35rem }
  main .compact-cards .wide-only { display: none }
}

/* Up to this width a table's rows become cards, with a line for each figure. These have them side
   by side instead, each under its heading, in columns that the table's own sheet sets. */
@media screen and (max-width: 48rem) {
  main .compact-cards tbody tr { display: grid; gap: 0.25rem 0.6rem }
  main .compact-cards tbody tr::before, main .compact-cards tbody tr::after { display: none }
  main .compact-cards tbody tr td { padding-inline: 0; overflow-wrap: anywhere }
  main .compact-cards td::before { display: block; float: none; width: auto; margin: 0; padding: 0; font-size: 0.75rem }
}

/* A field of one line cuts off what doesn't fit, so on paper its text takes its place. */
.paper-only { display: none }

@media print {
  :root { --background: #fff }
  .sky { --foreground: #111; color-scheme: light; background: none }
  .paper-only { display: inline }
  .screen-only { display: none !important }

  /* A sort arrow takes up room even when it doesn't show, and would push its heading aside. */
  main th svg { display: none }
}

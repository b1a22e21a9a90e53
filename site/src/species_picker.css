.picker {
  --name-size: 0.76rem;
  display: grid;
  grid-template-columns: repeat(auto-fill, minmax(6.6rem, 1fr));
  gap: 0.35rem;
  padding: 2px;
}

/* Above the pad there are two rows that scroll sideways, so that adding a species never moves it. */
@media (max-width: 39.99rem), (orientation: portrait) {
  .picker {
    --name-size: min(2.65vw, 0.85rem);
    grid-template: auto auto / none;
    grid-auto-flow: column;
    grid-auto-columns: minmax(21.8vw, 1fr);
    overflow-x: auto;
  }
}

.find {
  display: grid;
  place-content: center;
  justify-items: center;
  gap: 0.2rem;
  border: 1px dashed var(--muted-foreground);
  border-radius: 10px;
  font-size: var(--name-size);
}

.species {
  display: grid;
  grid-template-columns: minmax(0, 1fr);
  align-content: start;
  gap: 0.1rem;
  padding: 0.5em 0.2em 0.5em 0.5em;
  border: 1px solid color-mix(in oklab, var(--tint) 45%, transparent);
  border-radius: 10px;
  background: color-mix(in oklab, var(--tint) 14%, var(--card));
  font-size: var(--name-size);
  line-height: 1.15;
  text-align: start;
  touch-action: manipulation;
}
.species strong { color: var(--tint-line); font-size: 1.3em; letter-spacing: 0.03em }
.species span { height: 2.3em; overflow: hidden }

.species[aria-pressed="true"] { background: var(--tint); color: var(--on-tint); box-shadow: 0 0 0 2px var(--foreground) }
.species[aria-pressed="true"] strong { color: inherit }

.thumbnail { flex: 0 0 7rem; align-self: center; border-radius: 12px }
.thumbnail :global(text) { display: none }

/* It stays near the top, clear of a phone's keyboard. */
.search { margin-block: min(10vh, 4rem) auto }
.search :global(input) { width: 100% }
.search :global([role="listbox"]) { max-height: 45dvh; overflow-y: auto }
h2 { margin: 0 }
.code { flex: none; width: 4rem; color: var(--primary-text) }
small { display: block }

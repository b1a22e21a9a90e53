.title { --dot-size: 2.4rem; display: flex; align-items: center; gap: 0.75rem }
.title hgroup { flex: 1; margin: 0; overflow-wrap: anywhere }
.title button { align-self: start }

h3 { margin: 1rem 0 0.4rem; font-size: 0.9rem }
ul { margin: 0; padding: 0 }
ul:empty { display: none }
li { display: flex; align-items: center; gap: 0.4rem; min-height: 2.9rem; border-top: 1px solid var(--border) }
li > span { flex: 1 }
li > span small { display: block }
li:has(> .again) { flex-wrap: wrap; padding-block: 0.4rem }
.again { flex-basis: 100% }
.calls strong { margin-inline-end: 0.4rem }
.calls span { white-space: nowrap }
.calls small { text-align: end }
.row:not(.end) { margin-top: 1rem }

.title { --dot-size: 2.4rem; display: flex; align-items: center; gap: 0.75rem }
.title hgroup { flex: 1; margin: 0; overflow-wrap: anywhere }
.title button { align-self: start }

h3 { margin: 1rem 0 0.4rem; font-size: 0.9rem }
ul { margin: 0; padding: 0 }
ul:empty { display: none }
li { display: flex; align-items: center; gap: 0.4rem; min-height: 2.9rem; border-top: 1px solid var(--border) }
li > span { flex: 1 }
li > span small { display: block }
li:has(> .again) { flex-wrap: wrap; padding-block: 0.4rem }
.again { flex-basis: 100% }
.calls span { display: flex; align-items: center; gap: 0.4rem; padding-block: 0.2rem; font-size: 0.875rem; line-height: 1.15 }
.calls small { flex: 0 1 min-content; min-width: 4.75rem; text-align: end }
.calls button { flex: none; gap: 0.25rem; padding-inline: 0.45rem; font-size: 0.875rem }
.row:not(.end) { margin-top: 1rem }

@import "stet/look";

@palette { color: #2f4b9e; gray: warm }

/* Beyond the brand's blue, color says how a promise stands. */
:root {
  --kept: light-dark(#177245, #5fd09a);
  --soon: light-dark(#9a5200, #f5b75a);
  --missed: light-dark(#b42318, #ff8f85);
  --font-size: 15px;
}

h1, h2, h3 { overflow-wrap: anywhere }
.brand { min-width: 0 }
.zone { max-width: none; font-size: 0.8rem; text-align: center }
.post-text { max-width: 68ch; line-height: 1.55; white-space: pre-line; overflow-wrap: anywhere }
.excerpt { max-width: none; overflow: hidden; white-space: nowrap; text-overflow: ellipsis }
.card .stats > div { display: grid; align-content: space-between; padding-top: 0; border-top: 0 }
.list small { white-space: normal }
.handovers li:first-child { padding-top: 0 }
.handovers li:last-child { padding-bottom: 0 }
.missed { color: var(--missed) }
.short-form { max-width: 26rem }

.two-columns { display: grid; grid-template-columns: repeat(2, minmax(0, 1fr)); align-items: start; gap: 1.75rem }
@media (width < 56rem) { .two-columns { grid-template-columns: minmax(0, 1fr) } }

.unread, .unread-notice { padding: 1rem; border: 1px solid var(--soon); border-radius: 0.8rem; background: color-mix(in oklab, var(--soon) 7%, var(--card)) }
.unread > strong, .unread-notice > strong { color: var(--soon) }
@media (width >= 56rem) { .row.unread-notice { display: none } }

/* An open incident, with its promise as the stub. */
.ticket {
  display: grid;
  grid-template-columns: minmax(0, 1fr) 17rem;
  overflow: hidden;
  border: 1px solid var(--border);
  border-radius: 0.8rem;
  background: var(--card);
}
.ticket > .stack { --gap: 0.7rem; align-content: space-between; margin: 0; padding: 1.2rem 1.4rem }
.ticket h2 { font-size: 1.15rem }
.ticket h2 a { color: inherit; text-decoration: none }
.ticket h2 a:hover { text-decoration: underline }
@media (width < 40rem) { .ticket { grid-template-columns: minmax(0, 1fr) } }

.sign-in { width: 100%; max-width: 24rem; margin-inline: auto }
.signed-out { visibility: hidden }
.sign-in-again { width: 26rem; border: 0; background: none; box-shadow: none }
.sign-in-again[open] { display: grid; gap: 1rem }
.sign-in-again > .row { order: -1 }
.sign-in-again::backdrop { background: var(--background) }

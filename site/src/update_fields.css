textarea { min-height: 7rem }
footer { align-items: center; justify-content: space-between }
footer > .row { flex: 1 0 100%; justify-content: end }
footer .warning { color: var(--soon); font-weight: 600 }

.chips:not([hidden]) { display: flex; flex-flow: row wrap; gap: 0.4rem; padding: 0; border: 0 }
.chips label { position: relative; display: block; padding: 0.35rem 0.8rem; border: 1px solid var(--input); border-radius: 2rem; font-weight: 500 }
.chips label:hover { background: var(--muted) }
.chips label:has(:checked) { border-color: var(--primary); background: var(--primary); color: var(--primary-foreground) }
.chips label:has(:focus-visible) { outline: 2px solid var(--ring); outline-offset: 2px }

/* The radio button covers its chip unseen, so that it still takes clicks and keys. */
.chips [type=radio] { position: absolute; inset: 0; width: 100%; height: 100%; margin: 0; opacity: 0; cursor: pointer }
@media (forced-colors: active) { .chips label:has(:checked) { border-width: 3px } }

.outcome { width: 100%; margin-top: 0.3rem; color: var(--muted-foreground) }
.outcome strong { color: var(--foreground) }

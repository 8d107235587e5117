figure { margin: 0 }
figcaption { display: flex; flex-wrap: wrap; justify-content: space-between; gap: 0.4rem 1rem; margin-top: 0.6rem; font-size: 0.8rem; color: var(--muted-foreground) }

/* A dot takes up no width, so that the bar is to scale however many posts there are. */
.waits { display: flex; align-items: center; padding-inline: 7px }
.waits .dot { z-index: 1; margin-inline: -7px }
.waits .beyond { min-width: 10px }

.dot { flex: none; width: 14px; height: 14px; border: 3px solid var(--foreground); border-radius: 50%; background: var(--card) }
.promised { height: 6px; background: var(--kept) }
.beyond { height: 10px; background: repeating-linear-gradient(-55deg, var(--missed) 0 4px, color-mix(in oklab, var(--missed) 45%, var(--card)) 4px 7px) }

.legend, .legend > span { display: flex; align-items: center; gap: 0.35rem }
.legend { gap: 1rem }
.legend :is(.promised, .beyond) { width: 1.2rem }
@media (width < 40rem) { .legend { order: 1; justify-content: center; width: 100% } }

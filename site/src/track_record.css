.outcomes { display: flex; align-items: end; gap: clamp(1px, 0.4vw, 4px) }
.outcomes a { flex: 0 1 3.5rem; height: 1.3rem; border-radius: 3px; background: color-mix(in oklab, var(--kept) 80%, var(--card)) }
.outcomes a.late { height: 2.4rem; background: var(--missed) }
.outcomes a:hover { opacity: 0.7 }

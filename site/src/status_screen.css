.headline { --mood: var(--soon); display: flex; align-items: center; gap: 1.1rem; padding-block: 1rem 0.5rem }
.headline.calm { --mood: var(--kept) }
.headline.late { --mood: var(--missed) }
.headline.late p { color: var(--missed); font-weight: 600 }
.headline h1 { font-size: clamp(1.4rem, 4vw, 2.1rem) }

.emblem {
  display: grid;
  flex: none;
  place-items: center;
  width: 3.5rem;
  height: 3.5rem;
  border-radius: 50%;
  background: color-mix(in oklab, var(--mood) 14%, transparent);
  color: var(--mood);
}
.emblem :global(svg) { width: 1.75rem; height: 1.75rem }

.promise {
  --ink: var(--primary-text);
  display: grid;
  align-content: center;
  gap: 0.4rem;
  padding: 1.1rem 1.4rem;
  background: color-mix(in oklab, var(--ink) 8%, var(--card));
  color: var(--ink);
  font-variant-numeric: tabular-nums;
}
.promise.closed { --ink: var(--kept) }
.promise[data-standing=due_soon] { --ink: var(--soon) }
.promise[data-standing=late] { --ink: #fff; background: light-dark(#b42318, #8f1d14) }

.promise p { margin: 0 }
.caption { font-size: 0.75rem; font-weight: 600; letter-spacing: 0.07em; text-transform: uppercase }
.due { font-size: 2rem; font-weight: 700; letter-spacing: -0.02em; line-height: 1.1 }
.due :global(.day) { font-size: 0.6em; letter-spacing: 0 }
.countdown { display: flex; align-items: center; gap: 0.4rem; font-weight: 600 }

.fuse { height: 5px; margin-block: 0.2rem; border-radius: 3px; background: color-mix(in oklab, var(--ink) 18%, transparent) }
.fuse > div { height: 100%; border-radius: inherit; background: var(--ink) }

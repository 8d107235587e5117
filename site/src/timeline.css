.timeline { display: block; padding: 0; list-style: none }

li { --ring: var(--muted-foreground); position: relative; display: grid; gap: 0.3rem; max-width: none; margin: 0; padding-block-end: 1.6rem; padding-inline-start: 1.9rem }
li.was-kept { --ring: var(--kept) }
li.was-late { --ring: var(--missed) }
li:last-child { padding-block-end: 0 }
li p { margin: 0 }

/* Each post is a ring, with a line down to the one before it. */
li::before { content: ""; position: absolute; inset-block-start: 0.3rem; inset-inline-start: 0; box-sizing: border-box; width: 14px; height: 14px; border: 3px solid var(--ring); border-radius: 50% }
li:not(:last-child)::after { content: ""; position: absolute; inset-block: 1.5rem 0; inset-inline-start: 6px; width: 2px; background: var(--border) }

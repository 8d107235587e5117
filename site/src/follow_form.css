.follow { display: grid; grid-template-columns: repeat(auto-fit, minmax(min(18rem, 100%), 1fr)); align-items: center; gap: 0.8rem 1.75rem; max-width: none }

/* The button is level with the input, whether or not a refusal is shown under that. */
.entry { display: grid; grid-template-columns: minmax(0, 1fr) auto; align-items: start; gap: 0.5rem }
.entry button { margin-top: calc(1lh + 0.375rem) }

[role=status] { margin: 0; color: var(--kept); font-weight: 600 }
[role=status]:not(:empty) { margin-top: 0.5rem }

.round-heading { display: flex; flex-wrap: wrap; align-items: center; gap: 0.25rem 1.75rem }
.round-heading > div { display: grid; flex: 1 1 18rem; gap: 0.5rem }
.ending { font-size: clamp(3.25rem, 10vw, 5rem) }
.muted :global(.badge) { margin-inline-end: 0.35rem }
.round-heading p, .round-heading h1 { margin: 0 }

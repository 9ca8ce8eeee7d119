.columns { --gap: 2rem; align-items: start }
input { height: 2.75rem; font-family: var(--font-heading); font-size: 1.3rem }
form button { min-height: 2.75rem; padding-inline: 1.25rem }

/* The words are numbered on ruled lines, as in a notebook. */
.lines { margin: 0; padding: 0; list-style: none; counter-reset: line }
.lines:empty { display: none }
.lines li { display: flex; align-items: center; gap: 0.75rem; margin: 0; padding-block: 0.45rem; border-bottom: 1px solid var(--border) }
.lines li::before { content: counter(line); counter-increment: line; width: 1.4rem; text-align: end; color: var(--muted-foreground) }
.lines li > div { display: flex; flex: 1; flex-wrap: wrap; align-items: center; gap: 0.25rem 0.6rem }

.note { display: grid; grid-template-columns: auto 1fr; gap: 0.75rem }
.note :global(svg) { width: 1.25rem; height: 1.25rem; color: var(--primary-text) }

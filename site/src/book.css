.crutch { display: grid; align-content: start; gap: 0.4rem; border-inline-start: 4px solid var(--rhyme) }
.crutch p { margin: 0 }
.dots { display: flex; gap: 0.3rem }
.dots span { width: 0.7rem; height: 0.7rem; border: 1.5px solid var(--rhyme); border-radius: 50% }
.dots .used { background: var(--rhyme) }

.gem { display: inline; width: 0.95rem; height: 0.95rem; color: var(--primary-text) }
.chapter { display: flex; flex-wrap: wrap; gap: 0.75rem 1.5rem; break-inside: avoid }
.chapter > .ending { min-width: 7rem; margin: 0; font-size: 2.4rem; font-weight: 400 }
.chapter > .stack { flex: 1 1 18rem; margin: 0 }
.entries { display: flex; flex-wrap: wrap; gap: 0.4rem 1.5rem; margin: 0.5rem 0 0; padding: 0; list-style: none }
.entries:empty { display: none }
.entries li { display: flex; align-items: center; gap: 0.3rem; margin: 0 }
.to-learn { margin-top: 0.2rem; font-family: var(--font-heading); font-size: 1.15rem; color: var(--muted-foreground) }

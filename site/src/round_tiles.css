.top { display: flex; align-items: center; justify-content: space-between; gap: 0.5rem }
.ending { font-size: 2rem }
.next-step { font-weight: 600; color: var(--primary-text) }

.student { margin-inline-end: 0.25rem; font-weight: 500 }
.points { display: flex; align-items: center; justify-content: end; gap: 0.75rem }
.points strong { min-width: 2.75rem; text-align: end }
.track { flex: 1; margin-inline-start: 1.5rem }
.bar { display: block; height: 0.55rem; border-radius: 1rem; background: var(--primary) }
.place { display: inline-block; min-width: 1.6rem; color: var(--muted-foreground) }

.student { margin-inline-end: 0.25rem; font-weight: 500 }
.points { display: inline-flex; align-items: center; gap: 0.75rem }
.points strong { min-width: 2.25rem }
.track { width: 12rem; margin-inline-start: 1.5rem }
.bar { display: block; height: 0.55rem; border-radius: 1rem; background: var(--primary) }

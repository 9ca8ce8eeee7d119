progress { width: 100% }
.sheet { margin: 0; padding: 0; list-style: none }
.sheet li { display: flex; flex-wrap: wrap; align-items: center; gap: 0.35rem 1rem; margin: 0; padding-block: 0.5rem; border-bottom: 1px solid var(--border) }
.sheet li:hover { background: color-mix(in srgb, var(--muted) 50%, transparent) }
.sheet li > div:first-child { display: flex; flex: 1 1 14rem; flex-wrap: wrap; align-items: center; gap: 0.6rem }
.segmented [aria-pressed=true] { background: var(--rhyme); color: var(--background) }
.segmented .accept[aria-pressed=true] { background: var(--primary); color: var(--primary-foreground) }
.save-bar { position: sticky; bottom: 1rem; padding-block: 0.75rem; box-shadow: 0 4px 24px #0002 }

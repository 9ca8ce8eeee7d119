.ruling { max-width: 50rem }
progress { width: 100% }
.sheet { margin: 0; padding: 0; list-style: none }
.sheet li { display: flex; flex-wrap: wrap; align-items: center; gap: 0.35rem 1rem; margin: 0; padding-block: 0.5rem; border-bottom: 1px solid var(--border) }
.sheet li:hover { background: color-mix(in srgb, var(--muted) 50%, transparent) }
.sheet li > div:first-child { display: flex; flex: 1 1 14rem; flex-wrap: wrap; align-items: center; gap: 0.6rem }
.segmented [aria-pressed=true] { background: var(--rhyme); color: var(--background) }
.segmented .accept[aria-pressed=true] { background: var(--primary); color: var(--primary-foreground) }
.segmented .join[aria-pressed=true] { background: var(--foreground) }
.same-as { display: inline-block; height: auto; white-space: normal; overflow-wrap: anywhere; background: var(--foreground); color: var(--background) }
.look-alikes { display: flex; flex-basis: 100%; flex-wrap: wrap; align-items: center; gap: 0.4rem; margin: 0 }
.look-alikes button { max-width: 100%; white-space: normal; overflow-wrap: anywhere }
.look-alikes [aria-pressed=true] { background: var(--foreground); color: var(--background) }

/* A button that's given the focus brings its whole row out from under the bars. */
.segmented button { scroll-margin-block: 10rem 18rem }
.save-bar { position: sticky; bottom: 1rem; padding-block: 0.75rem; box-shadow: 0 4px 24px #0002 }

@media (max-width: 48rem) {
  .segmented { width: 100% }
  .segmented button { flex: 1 1 0; min-width: min-content; min-height: 2.75rem; padding: 0.2rem 0.3rem; font-size: 0.85rem; line-height: 1.15; white-space: normal }
  .look-alikes button { min-height: 2.75rem }

  /* The bar stays clear of the navigation, which is at the bottom of a phone. */
  .save-bar { bottom: 4.25rem; padding-inline: 0.75rem }
  .save-bar > div { flex-basis: 100% }
  .save-bar > button { flex: auto }
}

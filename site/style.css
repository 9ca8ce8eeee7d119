@import "stet/look";

/* The green and red of a Basque farmhouse's timbers, on paper. Red is kept for the rhyme itself. */
@palette { color: #1d6b4b; gray: warm }

:root {
  --font-heading: "Iowan Old Style", "Palatino Linotype", Palatino, Georgia, "Liberation Serif", serif;
  --font-size: 15px;
  --background: light-dark(#fbf8f1, #171614);
  --rhyme: light-dark(#b3261e, #ff9c8f);
}

h1 { font-size: 2.1rem; overflow-wrap: anywhere }
h2 { font-family: var(--font-heading); font-size: 1.35rem; overflow-wrap: anywhere }
h3 { font-family: var(--font-heading); font-size: 1.2rem; overflow-wrap: anywhere }

/* Parts that several screens share */
.brand { font-family: var(--font-heading); font-size: 1.25rem }
.me { display: flex; align-items: center; gap: 0.5rem; color: inherit; text-decoration: none }
.eyebrow { font-size: 0.8rem; font-weight: 600; letter-spacing: 0.06em; text-transform: uppercase; color: var(--primary-text) }
.word { font-family: var(--font-heading); font-size: 1.3rem; overflow-wrap: anywhere }
.word b { color: var(--rhyme); font-weight: inherit }
.ending { font-family: var(--font-heading); font-style: italic; line-height: 1.1; color: var(--rhyme); overflow-wrap: anywhere }
.back { display: flex; align-items: center; gap: 0.35rem; width: fit-content; color: var(--muted-foreground); text-decoration: none }
.word-grid { display: grid; grid-template-columns: repeat(auto-fill, minmax(min(16rem, 100%), 1fr)); gap: 0 2rem; margin-block-end: 0; padding: 0; list-style: none }
.word-grid li { display: flex; align-items: center; justify-content: space-between; gap: 0.5rem; margin: 0; padding-block: 0.4rem; border-bottom: 1px solid var(--border) }
.tiles { display: grid; grid-template-columns: repeat(auto-fill, minmax(min(18rem, 100%), 1fr)); gap: 1rem }
.tiles:empty { display: none }
.tile { display: grid; align-content: start; gap: 0.35rem; color: inherit; text-decoration: none }
.tile > * { margin: 0 }
.tile:hover { border-color: var(--primary) }
.short-form { max-width: 30rem }
@media print { .screen-only, .shell > header { display: none } }

/* Signing in */
.welcome { display: grid; grid-template-columns: repeat(auto-fit, minmax(min(22rem, 100%), 1fr)); align-content: center; align-items: center; gap: 3rem; max-width: 62rem; min-height: 100dvh; margin-inline: auto; padding: 2rem 1.25rem }
.welcome h1 { font-size: clamp(2.4rem, 6vw, 3.6rem); line-height: 1.05 }
.welcome .lead { font-size: 1.1rem; color: var(--muted-foreground) }
.sign-in { width: 100%; max-width: 24rem; margin-inline: auto }
.signed-out { visibility: hidden }
.sign-in-again { width: 26rem; border: 0; background: none; box-shadow: none }
.sign-in-again[open] { display: grid; gap: 1rem }
.sign-in-again > .row { order: -1 }
.sign-in-again::backdrop { background: var(--background) }
fieldset[name=code] { display: contents }

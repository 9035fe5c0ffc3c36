@import "stet/look";

@palette { color: #2f6b43; gray: warm }

:root {
  --font-heading: "Iowan Old Style", "Palatino Linotype", Palatino, Georgia, serif;
  --paper: light-dark(#f5f2e8, #151713);
  --sunlit: #f7e9b0;

  /* These are the colors of a forester's marking paint. */
  --cut: #c8430b;
  --favored: #1f5fd0;
  --habitat: #7a3aa8;
}

html, body { background: var(--paper) }

.species-0 { --foliage: #4c8a45 }
.species-1 { --foliage: #96b552 }
.species-2 { --foliage: #c9a94a }
.species-3 { --foliage: #2f7a6e }
.species-4 { --foliage: #a67f5b }
.species-5 { --foliage: #2c5238 }
.species-6 { --foliage: #8cc4a0 }
.species-7 { --foliage: #6f7430 }
.species-8 { --foliage: #a9788c }
.species-9 { --foliage: #979d94 }

.swatched { display: inline-flex; align-items: center; gap: 0.4em }
.swatch { flex: none; width: 0.8em; height: 0.8em; border-radius: 50%; background: var(--foliage) }

.app { max-width: 100rem; margin-inline: auto; padding: 0 1.25rem 1rem }

.masthead { display: flex; flex-wrap: wrap; align-items: center; gap: 0.5rem 0.75rem; padding-block: 0.7rem }
.masthead > svg { width: 2rem; height: 2rem; color: var(--primary-text) }
.masthead hgroup { flex: 1 1 15rem; min-width: 0 }
.masthead h1 { font-size: 1.25rem; line-height: 1.2 }
.masthead p { margin: 0; font-size: 0.8rem; overflow-wrap: anywhere }

.panel { min-width: 0; padding: 1rem; border: 1px solid var(--border); border-radius: 0.8rem; background: var(--card) }
.eyebrow { color: var(--muted-foreground); font-size: 0.72rem; font-weight: 600; letter-spacing: 0.06em; text-transform: uppercase }

.screen { margin: 0; padding: 0 }
@media print { .screen-only { display: none } }

.marking { display: grid; grid-template-columns: minmax(0, 1fr); gap: 0.75rem }

@media (min-width: 60rem) {
  .marking {
    grid-template: "docket scores" auto "docket plan" minmax(0, 1fr) / minmax(27rem, 36%) minmax(0, 1fr);
    height: max(38rem, 100dvh - 5.25rem);
  }

  .marking > .docket { grid-area: docket; overflow-y: auto }
  .marking > .scoreboard { grid-area: scores }
}

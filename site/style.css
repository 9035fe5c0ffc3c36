@import "stet/look";

@palette { color: #2f6b43; gray: warm }

:root {
  --font-heading: "Iowan Old Style", "Palatino Linotype", Palatino, Georgia, serif;
  --paper: light-dark(#f5f2e8, #151713);
  --sunlit: #fbf0c2;
  --buffer: #b5dbe0;
  --boundary: #22201a;

  /* These are the colors of a forester's marking paint. */
  --cut: #c8430b;
  --favored: #1f5fd0;
  --habitat: #7a3aa8;
}

html, body { background: var(--paper) }

/* These differ in hue or lightness, so that no two species look alike. */
.species-0 { --foliage: #4f9440 }
.species-1 { --foliage: #e6b93a }
.species-2 { --foliage: #d98577 }
.species-3 { --foliage: #b7a6d9 }
.species-4 { --foliage: #8a5a36 }
.species-5 { --foliage: #c3dc7a }
.species-6 { --foliage: #8f9094 }
.species-7 { --foliage: #1c9aa3 }
.species-8 { --foliage: #27435a }
.species-9 { --foliage: #5f86c9 }
.species-10 { --foliage: #9c3f7a }

.quality-0 { --foliage: #2f7a45 }
.quality-1 { --foliage: #a9bd84 }
.quality-2 { --foliage: #a8957f }

.light-0 { --foliage: #2b3f45 }
.light-1 { --foliage: #35695c }
.light-2 { --foliage: #62a05a }
.light-3 { --foliage: #b5c94a }
.light-4 { --foliage: #f2c230 }

.wind-0 { --foliage: #8db596 }
.wind-1 { --foliage: #e0b34f }
.wind-2 { --foliage: #a8324a }

/* The adjoining owner's trees have no color, so this comes after all the others. */
.over-line { --foliage: #dcdcd6 }

.swatched { display: inline-flex; align-items: center; gap: 0.4em }
.swatch { flex: none; width: 0.8em; height: 0.8em; border-radius: 50%; background: var(--foliage) }

.app { max-width: 100rem; margin-inline: auto; padding: 0 1.25rem 1rem }
.app > .alert { position: sticky; top: 0; z-index: 5; margin-block: 0 0.75rem }

/* This list can be long enough to cover a phone's screen. */
.app > .taken-back { position: static; overflow-wrap: anywhere }

@media (width < 40rem) { .app { padding-inline: 0.6rem } }

.masthead { display: flex; flex-wrap: wrap; align-items: center; gap: 0.5rem 0.75rem; padding-block: 0.7rem }
.masthead > svg { width: 2rem; height: 2rem; color: var(--primary-text) }
.masthead hgroup { flex: 1 1 15rem; min-width: 0 }
.masthead h1 { font-size: 1.25rem; line-height: 1.2 }
.masthead p { margin: 0; font-size: 0.8rem; overflow-wrap: anywhere }

.panel { --row-background: var(--card); min-width: 0; padding: 1rem; border: 1px solid var(--border); border-radius: 0.8rem; background: var(--card) }
.eyebrow { color: var(--muted-foreground); font-size: 0.72rem; font-weight: 600; letter-spacing: 0.06em; text-transform: uppercase }

/* A tag that's cut short can be read as another tree's. */
.app :is(.neighbors, .species-mix, .marking-list) td { white-space: normal; overflow-wrap: anywhere }

.screen { margin: 0; padding: 0 }
@media print { .screen-only { display: none } }

.marking { display: grid; grid-template-columns: minmax(0, 1fr); gap: 0.75rem }

@media (min-width: 60rem) {
  .marking {
    grid-template: "docket scores" auto "docket plan" minmax(0, 1fr) / minmax(27rem, 36%) minmax(0, 1fr);
    height: max(38rem, 100dvh - 5.25rem);
  }

  .marking > .docket { grid-area: docket; overflow-y: auto }
  .marking > .scoreboard { grid-area: scores }
}

.plan-panel { display: grid; grid-template: auto minmax(0, 1fr) auto / minmax(0, 1fr); gap: 0.4rem; padding: 0.75rem }
.controls { display: flex; flex-wrap: wrap; justify-content: space-between; gap: 0.5rem }
.finder { flex: 0 1 12rem }
.finder :global(input) { width: 100% }
.frame { position: relative; min-height: 0 }

/* The zoom buttons go beside the picture, or below it, where they can't cover a tree. */
.frame :global(.zoomable) { display: grid; grid-template: minmax(0, 1fr) / minmax(0, 1fr) auto; gap: 0.3rem }
.frame :global(.zoomable-frame) { position: relative }
.frame :global(.zoomable-buttons) { position: static; flex-direction: column; place-self: end }

.key { display: grid; gap: 0.2rem; color: var(--muted-foreground); font-size: 0.76rem }
.key ul { display: flex; flex-wrap: wrap; justify-content: center; gap: 0.1rem 0.9rem; margin: 0; padding: 0 }
.key li { display: flex; align-items: center; gap: 0.35em; margin: 0 }
.key svg { width: 1.2em }
.swatch.buffer { border-radius: 2px; background: var(--buffer) }
.swatch.boundary { width: 1.3em; height: 2px; border-radius: 0; outline: 1px solid #ffffffb0; background: var(--boundary) }
.swatch.over-line { border: 1px dashed #55554d }
.swatch.gap { border: 1.5px dashed var(--foreground) }

@media (width < 60rem) {
  .frame { height: calc(min(75vw, 70vh) + 2.3rem) }
  .frame :global(.zoomable) { grid-template: minmax(0, 1fr) auto / minmax(0, 1fr) }
  .frame :global(.zoomable-buttons) { flex-direction: row }
  .finder { flex-grow: 1 }
}

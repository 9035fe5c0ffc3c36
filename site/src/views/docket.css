.docket { display: flex; flex-direction: column; gap: 0.7rem; outline: none }
p { margin: 0 }
h2 { margin: 0.15rem 0; font-family: var(--font-heading); font-size: 1.7rem; line-height: 1.2; overflow-wrap: anywhere }
.eyebrow { display: flex; justify-content: space-between; align-items: baseline }
.eyebrow button { font-size: 0.8rem; line-height: 1 }
.name { display: flex; justify-content: space-between; align-items: center; gap: 0.5rem }
.name button { flex: none }
.facts { color: var(--muted-foreground) }
.reason { margin-top: 0.3rem; font-size: 1rem }
.reason b { color: light-dark(var(--favored), #8db4ff) }
.room-made { margin-top: 0.3rem; color: light-dark(var(--cut), #ff9a6b); font-size: 1rem; font-weight: 600; overflow-wrap: anywhere }

.verdicts { display: grid; grid-template-columns: repeat(3, 1fr); gap: 0.5rem }
.verdicts :global(button) { min-height: 3rem; padding-inline: 0.4rem; font-size: 1.05rem; font-weight: 600 }
.verdict-cut { background: var(--cut) }
.verdict-favored { background: var(--favored) }
.verdict-cut, .verdict-favored { border-color: transparent; color: white }
.verdict-cut:enabled:hover, .verdict-favored:enabled:hover { filter: brightness(1.1) }

.finished { display: grid; gap: 0.9rem; justify-items: start; margin-block: auto; padding: 1rem 0.5rem }
.finished > :global(svg) { width: 3rem; height: 3rem; color: #d9a514 }
.finished ul { display: grid; gap: 0.3rem; margin: 0; padding: 0; list-style: none }
.finished b { display: inline-block; min-width: 2ch; font-size: 1.1rem; text-align: end }

kbd { border: 1px solid currentColor; background: none; box-shadow: none; color: inherit; font-size: 0.65rem; opacity: 0.7 }
@media (width < 40rem) { kbd { display: none } }

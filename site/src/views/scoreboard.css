.scoreboard { display: grid; grid-template-columns: repeat(4, 1fr); gap: 0.75rem 1.5rem; margin: 0; padding-block: 0.7rem }
.buffered { grid-template-columns: 1.15fr 1.15fr 1.1fr 0.9fr 1fr; column-gap: 1rem }

/* The figures share their rows, so they line up even if only some of the labels wrap. */
.scoreboard > div { display: grid; grid-row: span 3; grid-template-rows: subgrid; row-gap: 0 }

.scoreboard dt { letter-spacing: 0.02em }
dd { margin: 0; color: var(--muted-foreground); font-size: 0.8rem }
b { color: var(--foreground); font-size: 1.5rem; line-height: 1.2; font-variant-numeric: tabular-nums }

.gauge { position: relative; display: block; height: 5px; margin-block: 2px; border-radius: 3px; background: var(--border) }
.gauge span { display: block; height: 100%; border-radius: inherit; background: var(--primary); transition: width 0.5s }
.gauge i { position: absolute; inset-block: -3px; width: 2px; background: var(--cut) }

@media screen and (width < 40rem) { .scoreboard { grid-template-columns: 1fr 1fr; column-gap: 0.75rem } }

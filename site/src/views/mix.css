.share { display: grid; grid-template-columns: 1fr 2.6rem; align-items: center }
.share span { height: 0.6rem; overflow: hidden; border-radius: 3px; background: var(--muted) }
.share b { text-align: end }
.share i { display: block; height: 100%; background: var(--foliage) }

.sizes { display: grid; flex: 1; grid-template: auto minmax(10rem, 1fr) auto auto / repeat(6, minmax(0, 1fr)); gap: 0.25rem; margin: 0; padding: 0 }
.sizes li { display: grid; grid-row: span 4; grid-template-rows: subgrid; margin: 0; font-size: 0.75rem; line-height: 1.2; text-align: center }
.column { display: flex; flex-direction: column; justify-content: end; padding-inline: 12%; border-bottom: 1px solid var(--border) }
.kept { background: #5a9147 }
.taken { background: repeating-linear-gradient(135deg, var(--cut) 0 2px, #c8430b22 2px 6px) }
p { margin: 0.6rem 0 0; font-size: 0.76rem; text-align: center }

.report { display: grid; grid-template-columns: minmax(0, 1fr); gap: 0.75rem; max-width: 68rem; margin-inline: auto }
header { display: flex; flex-wrap: wrap; align-items: center; gap: 0.5rem 2rem; padding-block: 0.75rem }
hgroup { flex: 1 1 22rem }
h2, h3 { margin: 0 0 0.5rem; font-family: var(--font-heading); overflow-wrap: anywhere }
h2 { font-size: 1.9rem; line-height: 1.15 }
h3 { font-size: 1.2rem }
.pair { display: grid; grid-template-columns: repeat(auto-fit, minmax(min(20rem, 100%), 1fr)); gap: 0.75rem; break-inside: avoid }
.pair > section { display: flex; flex-direction: column }

.report :global(:is(th, td)) { height: 2.1rem; padding-block: 0.2rem }

@media screen { .report :global(.marking-list) { max-height: 80vh } }

@media print {
  .report { display: block; print-color-adjust: exact }
  .report > :global(*) { margin-bottom: 0.75rem }
}

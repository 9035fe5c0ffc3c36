.report { display: grid; grid-template-columns: minmax(0, 1fr); gap: 0.75rem; max-width: 68rem; margin-inline: auto }
header { display: flex; flex-wrap: wrap; align-items: center; gap: 0.5rem 2rem; padding-block: 0.75rem }
hgroup { flex: 1 1 22rem }
h2, h3 { margin: 0 0 0.5rem; font-family: var(--font-heading); overflow-wrap: anywhere }
h2 { font-size: 1.9rem; line-height: 1.15 }
h3 { font-size: 1.2rem }
.pair { display: grid; grid-template-columns: repeat(auto-fit, minmax(min(20rem, 100%), 1fr)); gap: 0.75rem; break-inside: avoid }
.pair > section { display: flex; flex-direction: column }

.report :global(:is(th, td)) { height: 2.1rem; padding-block: 0.2rem }

@media screen { .report :global(.marking-list) { max-height: 80vh } }

/* Here the rows are cards. Each figure goes under its label, so that a card takes just a few lines. */
@media screen and (width <= 48rem) {
  .report :global(tbody tr[aria-rowindex]) { display: grid; grid-template-columns: repeat(auto-fill, minmax(3.4rem, 1fr)); gap: 0 0.5rem; padding-block: 0.5rem }
  .report :global(tr::before), .report :global(tr::after) { content: none }
  .report :global(td) { width: auto; min-width: 0; height: auto; margin: 0; padding-inline: 0 }
  .report :global(td::before) { float: none; width: auto; margin: 0; font-size: 0.72rem }
  .report :global(:is(td:first-child, .species-mix td:nth-child(2))) { grid-column: 1 / -1 }
  .report :global(.marking-list td:nth-child(3)) { grid-column: span 2 }
}

/* This is too wide for cards, and too narrow for the columns' own widths. */
@media screen and (48rem < width < 66rem) {
  .report :global(table) { min-width: 0; table-layout: auto }
  .report :global(th) { width: auto }
  .report :global(td) { max-width: none }
  .report :global(.data-table td.numeric) { overflow-wrap: normal }
}

@media print {
  .report { display: block; print-color-adjust: exact }
  .report > :global(*) { margin-bottom: 0.75rem }
}

.forecast { display: flex; flex: 1 1 0; flex-direction: column; gap: 0.4rem; min-height: 10rem }
p { margin: 0 }
.forecast :global(.neighbors) { min-height: 0; max-height: 100%; font-size: 0.82rem }
.forecast :global(:is(th, td)) { height: 1.8rem; padding: 0.1rem 0.15rem }
.sign-key { font-size: 0.76rem; text-align: end }
.badge { padding-block: 0; font-size: 0.68rem }
@media (width < 60rem) { .forecast { flex-basis: 15rem } }

/* A phone is too narrow for the columns' own widths, so the names give way to the headings. */
@media (width < 40rem) {
  .forecast :global(table) { min-width: 0; table-layout: auto }
  .forecast :global(th) { width: auto }
  .forecast :global(td) { max-width: none }
  .forecast :global(.neighbors td.numeric) { white-space: nowrap }
}

.maker { display: flex; align-items: center; gap: 0.6rem; padding-block: 0.25rem; white-space: normal }
.centered { align-items: center }
h1 { overflow-wrap: anywhere }

/* On a phone the parts are in one column, so that a maker's form comes before the long table. */
.offer { display: grid; gap: 1.25rem 2rem; grid-template-columns: minmax(0, 1fr); align-items: start }

@media (min-width: 60rem) {
  .offer { grid-template-columns: minmax(0, 1fr) 22rem; grid-template-rows: auto 1fr }
  .offer > aside { grid-area: 1 / 2 / 3 }
}

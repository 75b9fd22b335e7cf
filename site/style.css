@import "stet/look";

/* Madder red on unbleached linen. The build works out the other colors from this one. */
@palette { color: #9c3a2e; gray: warm }

:root {
  --font-size: 16px;
  --font-heading: "Iowan Old Style", "Palatino Linotype", Palatino, Charter, "Bitstream Charter", Georgia, serif;
  --radius: 8px;
  --linen: light-dark(#faf6ee, #1b1815);
}

body, .shell { background: var(--linen) }
.shell > header { border-bottom: 2px dashed var(--border); background: var(--card) }
h1 { font-size: 2rem }
h2 { font-size: 1.3rem }
.brand { font-family: var(--font-heading); font-size: 1.1rem }
.emblem { width: 1.6rem; height: 1.6rem; flex: none; fill: var(--primary-text); fill-rule: evenodd }
.account-link { color: inherit; text-decoration: none; flex-wrap: nowrap }
.columns.top { align-items: start }
.narrow-card { max-width: 26rem }

.with-aside { display: grid; grid-template-columns: minmax(0, 1fr) 22rem; gap: 2rem; align-items: start }
@media (max-width: 60rem) { .with-aside { grid-template-columns: minmax(0, 1fr) } }

.sign-in { width: 100%; max-width: 24rem; margin-inline: auto }
.signed-out { visibility: hidden }
.sign-in-again { width: 26rem; border: 0; background: none; box-shadow: none }
.sign-in-again[open] { display: grid; gap: 1rem }
.sign-in-again > .row { order: -1 }
.sign-in-again::backdrop { background: var(--background) }
fieldset[name=code] { display: contents }

@import "stet/look";

/* Madder red on unbleached linen. The build works out the other colors from this one. */
@palette { color: #9c3a2e; gray: warm }

:root {
  --font-size: 16px;
  --font-heading: "Iowan Old Style", "Palatino Linotype", Palatino, Charter, "Bitstream Charter", Georgia, serif;
  --radius: 8px;
  --linen: #faf6ee;
  --wall: #eee5d4;
}

@media (prefers-color-scheme: dark) {
  :root { --linen: #13110f; --wall: #2c2722 }
}

body { --background: var(--linen); background: var(--linen) }
.shell > header { border-bottom: 2px dashed var(--border); background: var(--card) }
h1, h2, h3 { font-family: var(--font-heading) }
h1 { font-size: 2.1rem }
h2 { font-size: 1.4rem }
.brand { font-family: var(--font-heading); font-size: 1.1rem; line-height: 1.1 }
main.flow > section { border-top: 2px dashed var(--border) }
.shell nav .badge { min-width: 1.3rem; justify-content: center; border-radius: 1rem; background: var(--primary); color: var(--primary-foreground) }
.card { --background: var(--card) }
.stats { grid-template-columns: repeat(auto-fit, minmax(8rem, 1fr)); gap: 1rem }
.stats > div { border: 0; padding-top: 0 }
.stats dd { font-size: 1.75rem }
.emblem { width: 1.6rem; height: 1.6rem; flex: none; fill: var(--primary-text); fill-rule: evenodd }
.account-link { color: inherit; text-decoration: none; flex-wrap: nowrap }
/* On a tablet, a coordinator's links leave no room for these. */
@media (48rem < width <= 64rem) { .account-link .wide-only, .shell > header nav svg { display: none } }
.columns.top { align-items: start }
.columns.four { --column-width: 8rem; --gap: 1rem }
form.full-width { max-width: none }
.stack.tight { --gap: 0.4rem }
.narrow-card { max-width: 26rem }

.with-aside { display: grid; grid-template-columns: minmax(0, 1fr) 22rem; gap: 2rem; align-items: start }
@media (max-width: 60rem) { .with-aside { grid-template-columns: minmax(0, 1fr) } }

.sign-in { width: 100%; max-width: 24rem; margin-inline: auto }
.signed-out { visibility: hidden }
.sign-in-again { width: 26rem; border: 0; background: none; box-shadow: none }
.sign-in-again[open] { display: grid; gap: 1rem }
.sign-in-again > .row { order: -1 }
.sign-in-again::backdrop { background: var(--background) }
fieldset[name=code] { display: contents }

/* A quilt hangs on a wall, which keeps its shape whatever the quilt's is. */
.wall {
  position: relative;
  aspect-ratio: 1;
  overflow: hidden;
  border-radius: var(--radius);
  background: var(--wall);
}

.wall > svg, .wall > img { position: absolute; inset: 7%; width: 86%; height: 86%; object-fit: contain }

.showcase { display: grid; grid-template-columns: repeat(2, minmax(0, 1fr)); gap: 2.5rem; align-items: start }
.showcase > .details { --gap: 1.25rem }
@media (max-width: 48rem) { .showcase { grid-template-columns: minmax(0, 1fr); gap: 1.25rem } }

.price { font-family: var(--font-heading); font-size: 1.9rem; font-weight: 600 }
.prose { white-space: pre-line; overflow-wrap: anywhere }
/* A name can come with a long address. */
.advice, .awaited, .maker, .note small, dialog p, [role="alert"] { overflow-wrap: anywhere }
.with-icon { display: inline-flex; align-items: center; gap: 0.35em }

.plain-list { padding: 0; list-style: none }
.plain-list > li { margin: 0 }
.readable { max-width: 48rem }
.with-thumbnail { display: grid; grid-template-columns: 7rem minmax(0, 1fr); gap: 1.25rem; align-items: start }
.with-thumbnail h2 a { color: inherit; text-decoration: none }
.with-thumbnail h2 a:hover { color: var(--primary-text); text-decoration: underline }
@media (max-width: 48rem) { .with-thumbnail { grid-template-columns: 4rem minmax(0, 1fr); gap: 0.75rem } }

.money { max-width: 11rem }
.note > p { margin: 0 }
.note { display: grid; gap: 0.2rem; margin: 0; padding-inline-start: 0.9rem; border-inline-start: 2px dashed var(--primary); color: inherit }

/* A printed receipt has nothing around it. */
@media print {
  .shell:has(.receipt) > header { display: none }
  body:has(.receipt) { background: none }
}

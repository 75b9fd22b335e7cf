.maker { display: flex; align-items: center; gap: 0.6rem; padding-block: 0.25rem; white-space: normal }
.breakdown { --background: var(--card) }
.centered { align-items: center }
h1 { overflow-wrap: anywhere }
